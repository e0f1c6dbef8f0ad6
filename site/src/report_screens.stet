// The form that reports a sample.
import drafts
import editing { Draft }
import router
import widgets/toasts
import ../../src/reports { Report }
import ./layout { Shell }
import ./report_fields { LabelFields, RingFields, YearField }

view ReportScreen() at "/report" in Shell {
  var draft = Draft<Report>.blank()

  <title>"Report a sample"</title>
  <main class="flow form-page">
    <h1>"Report a sample"</h1>
    <form
      class="card"
      edits={edit @draft}
      key={1}
      on.submit={
        id = await Server.reports.add(form)
        form.reset()
        toasts.show("The sample has been saved.", kind: :success)
        router.push("/samples/{id}")
      }
    >
      <LabelFields report={edit @draft}/>
      <hr/>
      <RingFields report={edit @draft}/>
      <hr/>
      <YearField report={edit @draft}/>
      <drafts.Autosave name="report"/>
      <footer>
        <button class="primary">"Save sample"</button>
        <button
          type="button"
          on.click={
            form.reset()
            router.push("/")
          }
        >
          "Cancel"
        </button>
      </footer>
    </form>
  </main>
}

// The forms that report a sample, and that correct its report.
import drafts
import editing { Draft }
import router
import widgets/toasts
import ../../src/corrections
import ../../src/reports { Report }
import ../../src/samples
import ./layout { Shell }
import ./practice_notices { InventedSample, ReportingIsClosed }
import ./report_fields { LabelFields, RingFields, YearField }

view ReportScreen() at "/report" in Shell {
  live has_practice_set = await Server.samples.has_practice_set()
  var draft = Draft<Report>.blank()

  <title>"Report a sample"</title>
  <main class="flow form-page">
    <h1>"Report a sample"</h1>
    if @has_practice_set { <ReportingIsClosed/> }
    <form
      class="card"
      edits={edit @draft}
      key={1}
      on.submit={
        id = await Server.reports.add(form)
        form.reset()
        toasts.show("The sample has been saved.", kind: :success)
        router.push("/samples/{id}")
      }
    >
      <LabelFields report={edit @draft}/>
      <hr/>
      <RingFields report={edit @draft}/>
      <hr/>
      <YearField report={edit @draft}/>
      <drafts.Autosave name="report"/>
      <footer>
        <button class="primary">"Save sample"</button>
        <button
          type="button"
          on.click={
            form.reset()
            router.push("/")
          }
        >
          "Cancel"
        </button>
      </footer>
    </form>
  </main>
}

view CorrectionScreen(id: Text) at "/samples/{id}/correct" in Shell {
  live saved = await Server.corrections.editable(id)
  var draft = Draft.of(@saved.report)

  <title>"Correct {@saved.report.code}"</title>
  <main class="flow form-page">
    <h1>"Correct {@saved.report.code}"</h1>
    if @saved.is_practice { <InventedSample/> }
    <form
      class="card"
      edits={edit @draft}
      key={id}
      on.submit={
        await Server.corrections.correct(id, form)
        router.push("/samples/{id}")
      }
    >
      <LabelFields report={edit @draft}/>
      <hr/>
      if @saved.is_accepted {
        <p class="alert">
          "This sample's date has been accepted, so its rings and year are fixed until the lab head withdraws that."
        </p>
      } else {
        <RingFields report={edit @draft}/>
        <hr/>
        if @saved.may_change_year {
          <YearField report={edit @draft}/>
        } else {
          <p class="muted">
            "If you've learned this sample's year, put it in the notes. Only the lab head can add or change it now."
          </p>
        }
      }
      <footer>
        <button class="primary">"Save changes"</button>
        <button type="button" on.click={router.push("/samples/{id}")}>"Cancel"</button>
      </footer>
    </form>
  </main>
}

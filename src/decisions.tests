import tasks
import server/scenarios { TestClient, kill, start }
import ./account { joined }
import ./chronology
import ./main { play }
import ./matches { beam, oak, report_oak_and_beam }
import ./people { invited, lab_head, technician }
import ./reports { Report, core }
import ./samples

with scenarios

pub fn look_at(client: TestClient, id: Str) -> Seen<Basis> {
  Seen.of(client.send(Server.matches.for_sample(id)).basis)
}

pub fn accept_now(client: TestClient, id: Str, year: Year) {
  client.send(Server.decisions.accept(look_at(client, id), year, ""))
}

pub fn last_year_of(client: TestClient, id: Str) -> Int? {
  client.send(Server.samples.one(id)).row.last_year
}

test "an accepted sample joins the pattern, but not its own match" {
  play(() => {
    ann = technician("ann")
    id = report_oak_and_beam(ann)
    accept_now(lab_head(), id, 1960)
    expect last_year_of(ann, id) == 1960
    pooled = ann.send(Server.chronology.current()).pattern.at(1940)
    expect (pooled.narrow, pooled.grown) == (1, 2)
    own = ann.send(Server.matches.for_sample(id)).pattern.at(1940)
    expect (own.narrow, own.grown) == (0, 1)
  })
}

test "nobody but the lab head accepts a date, not even the sample's reporter" {
  play(() => {
    ann = technician("ann")
    id = report_oak_and_beam(ann)
    accepting = Server.decisions.accept(look_at(ann, id), 1960, "")
    expect ann.send(accepting) fails e and e.message == "Only the lab head can accept a date."
    expect joined("mal").send(accepting) fails e and e.kind is :forbidden
    expect last_year_of(ann, id) is none
  })
}

test "the lab head has to look again if the pattern has changed, even across a restart" {
  play(() => {
    (ann, boss) = (technician("ann"), lab_head())
    id = report_oak_and_beam(ann)
    accepting = Server.decisions.accept(look_at(boss, id), 1960, "")
    _ = ann.send(Server.reports.add(core("FAR-AWAY", "1500")))
    kill()
    start([])
    expect boss.send(accepting) fails e
      and e.message.contains("The pattern has changed since this match was shown.")
    expect last_year_of(ann, id) is none
    accept_now(boss, id, 1960)
  })
}

test "another undated sample doesn't change the pattern" {
  play(() => {
    boss = lab_head()
    seen = look_at(boss, report_oak_and_beam(boss))
    _ = boss.send(Server.reports.add(core("ANOTHER")))
    boss.send(Server.decisions.accept(seen, 1960, ""))
    expect last_year_of(boss, seen.value.sample_id) == 1960
  })
}

test "a position that isn't offered can't be accepted" {
  play(() => {
    boss = lab_head()
    id = report_oak_and_beam(boss)
    expect accept_now(boss, id, 1929) fails e
      and e.message == "A date needs 30 overlapping years, and 1929 has 29."
    expect accept_now(boss, id, 2011) fails e and e.message.contains("2011 has 29")
    _ = boss.send(Server.reports.add(Report { ..oak, code: "LIVING", last_year: "2027" }))
    expect accept_now(boss, id, 2028) fails e and e.message == "That year is in the future."
    accept_now(boss, id, 1930)
    expect accept_now(boss, id, 1960) fails e
      and e.message == "This sample has already been dated to 1930."
  })
}

test "of two lab heads who accept different samples at once, one has to look again" {
  play(() => {
    heads = [lab_head(), invited("bo", :lab_head).0]
    ids = [
      report_oak_and_beam(heads[0]),
      heads[0].send(Server.reports.add(Report { ..beam, code: "BEAM-2" })),
    ]

    seen = ids.map(id => look_at(heads[0], id))
    simulate(only: [], () => {
      replies =
        tasks.map_index(2, i => heads[i].post_call(Server.decisions.accept(seen[i], 1960, "")))
      expect replies.count(reply => reply.contains("The pattern has changed")) == 1
      expect ids.count(id => last_year_of(heads[0], id) == 1960) == 1
    })
  })
}

test "a date is accepted once, even if the server crashes or its disk fails" {
  play(() => {
    boss = lab_head()
    id = report_oak_and_beam(boss)
    accepting = Server.decisions.accept(look_at(boss, id), 1960, "")
    same_call = boss.with_header("idempotency-key", "k1")
    _ = simulate(() => same_call.post_call(accepting))
    same_call.send(accepting)
    expect boss.send(Server.chronology.current()).pattern.at(1940).grown == 2
  })
}

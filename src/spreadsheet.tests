import server/scenarios { anonymous }
import ./main { play }
import ./sample_team { sample_team }

test "the download has a row for each lane and day, and is only for the team" with scenarios {
  play(() => {
    reply = sample_team().om.get("/daily-totals.csv")
    rows = reply.body.lines()
    expect rows.size == 24
    expect rows[4..10] == [
      "Kothrud,Temple Lane,2027-02-01,100,99,,",
      "Kothrud,Temple Lane,2027-02-02,100,70,2027-02-01,1",
      "Kothrud,Temple Lane,2027-02-09,100,60,2027-02-01,2",
      "Kothrud,Temple Lane,2027-02-24,300,123,2027-02-01,4",
      "Kothrud,Temple Lane,2027-02-25,300,123,2027-02-01,4",
      "Kothrud,Temple Lane,2027-02-26,300,123,2027-02-01,4",
    ]
    expect anonymous().get("/daily-totals.csv").status() == 401
  })
}

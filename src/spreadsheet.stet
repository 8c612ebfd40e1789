// Every lane's daily totals as a download, for a report or for someone's own sums.
import csv
import server/backend { User }
import server/http { Request }
import server/sheets
import server/verbs { Verbs }
import ./history { History }
import ./state { database, State }

pub fn add_route(edit router: backend.Router) {
  router.read("GET /daily-totals.csv", (user: User, request: Request) => {
    database.read(request, db => sheets.download("daily-totals.csv", daily_totals(db, user)))
  })
}

fn daily_totals(db: State, user: User) -> csv.Writer {
  var sheet = csv.Writer.for_people(',', [:words, :words])
  sheet.write_row([
    "Area", "Lane", "Day", "Homes served", "Homes separating", "Visit before", "Week",
  ])
  for (id, lane) in db.all_lanes(user) {
    for total in History(db, user, id).days() {
      sheet.write_row([
        "{lane.area}",
        "{lane.name}",
        "{total.day}",
        "{total.served}",
        "{total.separated}",
        total.visit.map(day => "{day}") else "",
        total.week.map(week => "{week}") else "",
      ])
    }
  }

  sheet
}

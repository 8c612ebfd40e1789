// What a collector has to read to sign in and keep tallies. site/catalogs/mr.json has it in
// Marathi.
import messages

pub table Say                        | text: Literal? {
  app_name                           | `How Long a Talk Lasts`
  about                              | `Collectors count the homes that separate wet and dry waste. Outreach workers note the days they go door to door. Together they show which lanes need another visit.`
  ask_for_invitation                 | `New here? Ask your coordinator for an invitation.`
  welcome                            | `Welcome`
  email                              | `Email`
  password                           | `Password`
  sign_in                            | `Sign in`
  forgot_password                    | `Forgot your password?`
  tallies                            | `Tallies`
  curve                              | `Curve`
  slipped                            | `Slipped`
  plan                               | `Plan`
  lanes                              | `Lanes`
  visits                             | `Visits`
  people                             | `People`
  todays_round                       | `Today's round`
  add_tally                          | `Add a tally`
  empty_round                        | `Add a tally for each lane that you serve. Your lanes will then wait here each day.`
  lanes_done(done: Int, total: Int)  | `Lanes done: {done} of {total}`
  not_counted                        | `Not counted yet`
  visit_coming                       | `Visit coming: please count`
  counts(separated: Int, served: Int, percent: Int) | `{separated} of {served} homes ({percent}%)`
  my_tallies                         | `My tallies`
  only_yours                         | `Only you can change these. Others see each lane's totals, without your name.`
  no_tallies                         | `You have no tallies yet.`
  search_by_lane                     | `Search by lane`
  correct(lane: Text, day: Text)     | `Correct {lane}, {day}`
  lane                               | `Lane`
  no_such_lane                       | `No such lane. Ask your coordinator to add it.`
  day                                | `Day`
  new_day                            | `A new day has begun. Check the day before you save.`
  separated                          | `Separated`
  homes_served                       | `Homes served`
  homes_separating                   | `Homes separating`
  new_tally                          | `New tally`
  correct_tally                      | `Correct a tally`
  save                               | `Save`
  saved(separated: Int, served: Int) | `Saved: {separated} of {served} homes.`
  cancel                             | `Cancel`
  delete                             | `Delete`
  confirm_delete                     | `Delete this tally?`
  delete_it                          | `Delete it`
}

pub Say is translated

// The whole list of activities.
import ../../src/activities
import ./layout { Shell }

view ActivitiesScreen() at "/" in Shell {
  live listed = await Server.activities.list()

  <title>"Activities"</title>
  <h1>"Activities"</h1>
  if @listed.is_empty() { <p class="empty">"There are no activities yet."</p> }
  <ul class="list">
    for activity in @listed { <li>{activity.details.title}</li> }
  </ul>
}

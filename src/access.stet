// Who may see and do what. Queries and mutations get their rows from these functions, and don't
// test the user themselves.

import unicode
import server/backend { User }
import ./state { Activity, State }

// Every teacher may read every activity. They come with their ids, in order of title.
pub fn activities(db: State, _user: User) -> List<(Text, Activity)> {
  db.activities.all().to_list().sorted_by(((_, saved)) => unicode.name_key(saved.details.title))
}

// The list of activities, which lead teachers keep.
import server/backend { User }
import ../share/activity { Details }
import ./access
import ./state { State }

pub data Listed { key id: Text, details: Details }

export query list(user: User, db: State) -> List<Listed> {
  access.activities(db, user).map(((id, saved)) => Listed { id, details: saved.details })
}

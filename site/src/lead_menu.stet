// What a lead teacher can do to an activity.
import calls
import icons { Icon }
import router
import widgets/dialog
import widgets/menus
import widgets/toasts
import ../../src/activities { Activity }

pub view LeadMenu(activity: Activity, has_reviews: Bool) {
  live decision = calls.deciding_on(activity)

  action delete() {
    skip if running

    if await dialog.confirm(
      "Delete {activity.details.title}?",
      accept: "Delete",
      is_destructive: true,
    ) {
      await Server.activities.delete(@decision.seen)
      toasts.show("The activity has been deleted.")
      router.replace("/activities")
    }
  }

  <menus.Menu class="ghost">
    view label() { "Manage" <Icon name={icons.chevron_down}/> }
    <menus.MenuLink href="/activities/{activity.id}/edit">"Edit"</menus.MenuLink>
    <menus.MenuItem
      on.click={Server.activities.set_retired(@decision.seen, not activity.is_retired)}
    >
      if activity.is_retired { "Bring back" } else { "Retire" }
    </menus.MenuItem>
    if not has_reviews {
      <menus.MenuItem on.click={delete()}>"Delete…"</menus.MenuItem>
    }
  </menus.Menu>
}

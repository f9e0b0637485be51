// The rows of the ranking.
import icons { Icon }
import ../../share/session { Minutes }
import ../../share/tally { Tally }
import ../../src/finder { Suggestion }
import ./tags { SubjectTag }
import ./timer { StartButton }

// A share from fewer sessions than this could easily be luck.
const enough_sessions = 3

pub view RankedList(suggestions: [Suggestion], first_place: Int, available: Minutes) {
  <ol class="ranked" start={first_place}>
    for i, suggestion in suggestions key suggestion.id {
      <li class="card">
        <span class="place" aria-hidden="true">"{first_place + i}"</span>
        <div class="about">
          <Heading suggestion={suggestion} available={available}/>
          <Facts suggestion={suggestion}/>
        </div>
        <Score tally={suggestion.record.overall}/>
        <Buttons suggestion={suggestion}/>
      </li>
    }
  </ol>
}

pub view UntriedList(suggestions: [Suggestion], available: Minutes) {
  <ul class="untried">
    for suggestion in suggestions {
      <li>
        <div class="about">
          <Heading suggestion={suggestion} available={available}/>
          <p class="history">
            if suggestion.shortest_session is some(minutes) {
              "Shortest session so far: {minutes} min"
            } else {
              "No reviews yet"
            }
          </p>
        </div>
        <Buttons suggestion={suggestion}/>
      </li>
    }
  </ul>
}

view Heading(suggestion: Suggestion, available: Minutes) {
  <h3><a href="/activities/{suggestion.id}?minutes={available}">{suggestion.title}</a></h3>
  <p class="tags">
    <SubjectTag subject={suggestion.subject}/>
    <span>{suggestion.ages.label}</span>
  </p>
}

view Facts(suggestion: Suggestion) {
  live interrupted = suggestion.record.interrupted

  <ul class="facts">
    if suggestion.own_worthwhile > 0 {
      times = if suggestion.own_worthwhile == 1 {
        "once"
      } else {
        "{suggestion.own_worthwhile} times"
      }
      <li class="own"><Icon name={icons.user_check}/>"Worked for you {times}"</li>
    }
    if suggestion.record.quickest_worthwhile is some(minutes) {
      <li><Icon name={icons.zap}/>"Worthwhile in as little as {minutes} min"</li>
    }
    if @interrupted.total > 0 {
      <li>
        <Icon name={icons.scissors}/>
        "When interrupted, {@interrupted.worthwhile} of {@interrupted.total} worthwhile"
      </li>
    }
    if not suggestion.materials.is_blank() {
      <li><Icon name={icons.backpack}/>"Bring: {suggestion.materials}"</li>
    }
  </ul>
}

view Score(tally: Tally) {
  live percent = tally.percent() else panic("only an activity that has been tried is ranked")

  <div class="score" class.poor={tally.standing() is :went_badly}>
    <strong>"{@percent}%"</strong>
    <svg class="bar" aria-hidden="true"><rect width="{@percent}%" height="100%"/></svg>
    <small>"{tally.worthwhile} of {tally.total} worthwhile"</small>
    if tally.total < enough_sessions { <span class="badge warning">"Little evidence"</span> }
  </div>
}

view Buttons(suggestion: Suggestion) {
  <div class="row buttons">
    <StartButton activity_id={suggestion.id} title={suggestion.title}/>
    <a
      class="button ghost"
      href="/reviews/new?activity={suggestion.id}"
      aria-label="Review {suggestion.title}"
    >
      "Review"
    </a>
  </div>
}

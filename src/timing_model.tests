// Drawn rounds in two tabs, on a bad network, compared with a plain model of NOTES.md.
import test_tabs { css }
import server/scenarios { kill, start, wait }
import ../share/session { Ending, Session, Verdict }
import ./helpers/lessons { own_sessions }
import ./helpers/rounds { answer, complaints, in_session, on_list, time, to_review }
import ./helpers/team { Team, team_with_activities }
import ./main { play }

type Network = ok | offline | loses_requests | loses_replies
type Step = timed(Ending) | answered(Verdict) | discarded | network(Network) | switched | restarted
type Round = List<Step> where it.size <= 12

test "each answer is saved once as given, and other sessions stay until they're discarded" (
  round: Round,
) with scenarios, test_tabs {
  set_time_limit(5m)
  play(() => {
    Team { ann, .. } = team_with_activities()
    var tab = ann.open_tab("/"), other = ann.open_tab("/")

    // The model. Each session is given its own number of minutes, by which it's known.
    var unanswered = List<(Int, Ending)>(), answers = List<Session>()

    // These make sure that there's something to answer.
    opening: List<Step> = [:timed(:interrupted), :timed(:finished)]
    for i, step in opening + round {
      match step {
        :timed(ending) => {
          time(tab, "Chess", 1s, if ending is :finished { "Finish" } else { "Cut short" })
          on_list(tab, () => tab.type(css(".sessions > li:last-child input"), "{i + 1}"))
          unanswered.push((i + 1, ending))
        }
        :answered(verdict) => {
          (minutes, ending) = unanswered.pop() else continue
          answer(tab, place_of(to_review(tab), minutes), verdict.label)
          answers.push(Session { minutes, ending, verdict })
        }
        :discarded => {
          if unanswered.is_empty() { continue }
          place = place_of(to_review(tab), unanswered.remove(0).0)
          on_list(tab, () => {
            tab.click(in_session(place, "button.icon"))
            tab.click("Discard")
          })
        }
        :network(:ok) => tab.set_network(:ok)
        :network(:offline) => tab.set_network(:offline)
        :network(:loses_requests) => tab.set_network(:lost_request(1_000), optional: true)
        :network(:loses_replies) => tab.set_network(:lost_reply(1_000), optional: true)
        :switched => (tab, other) = (other, tab)
        :restarted => {
          kill()
          start([])
        }
      }

      wait(6s)
    }

    tab.set_network(:ok)
    wait(1m)
    expect own_sessions(ann).sorted_by(it => it.minutes) == answers.sorted_by(it => it.minutes)
    other.reload()
    for each_tab in [tab, other] {
      expect to_review(each_tab) == unanswered.map(it => "Chess, {it.0} min, {it.1.label}")
      expect complaints(each_tab).is_empty()
    }
  })
}

fn place_of(lines: [Text], minutes: Int) -> Int {
  (lines.find_where(it => it.starts_with("Chess, {minutes} min")) else panic("it's not listed")) + 1
}

// Small labels that several screens show.
import icons { Icon }
import ../../share/activity { Subject }
import ../../share/session { Verdict }

pub view SubjectTag(subject: Subject) {
  <span class="subject">
    match subject {
      :reading => <Icon name={icons.book_open}/>
      :writing => <Icon name={icons.pencil}/>
      :math => <Icon name={icons.calculator}/>
      :science => <Icon name={icons.flask_conical}/>
      :world => <Icon name={icons.globe}/>
      :languages => <Icon name={icons.languages}/>
      :art => <Icon name={icons.palette}/>
      :music => <Icon name={icons.music}/>
      :games => <Icon name={icons.puzzle}/>
    }
    {subject.label}
  </span>
}

pub view VerdictBadge(verdict: Verdict) {
  <span class="badge {if verdict is :worthwhile { "success" } else { "warning" }}">
    {verdict.label}
  </span>
}

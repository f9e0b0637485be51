// The three questions of a review, for the forms that add one and edit one.
import editing { Draft }
import icons { Icon }
import ../../share/session { Session }

pub view SessionFields(edit session: Draft<Session>) {
  <div>
    <label>
      "Minutes you got"
      <input
        class="minutes"
        inputmode="numeric"
        value={edit @session.minutes}
        required
        autocomplete="off"
      />
    </label>
  </div>
  <fieldset>
    <legend>"Were you interrupted?"</legend>
    <div class="pair">
      <label class="choice">
        <input
          type="radio"
          name="ending"
          value="interrupted"
          checked={edit @session.ending}
          required
        />
        <Icon name={icons.scissors}/>
        "Interrupted"
      </label>
      <label class="choice">
        <input type="radio" name="ending" value="finished" checked={edit @session.ending} required/>
        <Icon name={icons.flag}/>
        "Finished"
      </label>
    </div>
  </fieldset>
  <fieldset>
    <legend>"Was it worthwhile, in the time you got?"</legend>
    <div class="pair">
      <label class="choice">
        <input
          type="radio"
          name="verdict"
          value="worthwhile"
          checked={edit @session.verdict}
          required
        />
        <Icon name={icons.thumbs_up}/>
        "Worthwhile"
      </label>
      <label class="choice">
        <input
          type="radio"
          name="verdict"
          value="not_worthwhile"
          checked={edit @session.verdict}
          required
        />
        <Icon name={icons.thumbs_down}/>
        "Not worthwhile"
      </label>
    </div>
  </fieldset>
}

// The fields for choosing a dance, a level, a foot and a hold.
import editing { Draft }
import ../../share/figures { Dance, Foot, Hold, Level, Stance }

pub view DanceField(edit dance: Dance) {
  <label>
    "Dance"
    <select value={edit @dance}>
      for choice in Dance.all { <option value={choice.name}>{choice.title}</option> }
    </select>
  </label>
}

pub view LevelField(edit level: Draft<Level>) {
  <label>
    "Level"
    <select value={edit @level}>
      for choice in Level.all { <option value={choice.name}>{choice.title}</option> }
    </select>
  </label>
}

pub view StanceFields(foot_label: Str, hold_label: Str, edit stance: Draft<Stance>) {
  <div class="fields">
    <label>
      {foot_label}
      <select value={edit @stance.foot}>
        for foot in Foot.all { <option value={foot.name}>{foot.title}</option> }
      </select>
    </label>
    <label>
      {hold_label}
      <select value={edit @stance.hold}>
        for hold in Hold.all { <option value={hold.name}>{hold.title}</option> }
      </select>
    </label>
  </div>
}

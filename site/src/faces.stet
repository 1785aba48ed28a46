// Draws a tower's head, with its face and its hat. The origin is the middle of the neck.
import ./rival { Rival }
import ./town { Side, Town }

pub type Look = cottage | dovecote | belfry | spire

pub table look_of(rival: Rival) -> Look {
  :dovecote => :dovecote
  :belfry   => :belfry
  :spire    => :spire
}

// The brow is the right-hand one, and is mirrored for the left.
pub table Mood | mouth: Literal                   | brow: Literal {
  keen         | "M-9-17q9 8 18 0"                | "M14-54q9-6 18-1"
  smug         | "M-12-16q14 7 25-6"              | "M14-52q10-7 19-4"
  worried      | "M-11-13q4-6 8-2t7 0t7 1"        | "M14-57q9 4 18 4"
  triumphant   | "M-14-22h28q-2 15-14 15t-14-15z" | "M14-55q9-7 18-1"
  crushed      | "M-11-11q11-12 22 0"             | "M13-56q9 6 19 7"
}

pub fn mood_of(town: Town, side: Side) -> Mood {
  leader = town.leader() else return :keen
  match (leader == side, town.is_finished()) {
    (true, false) => :smug
    (true, true) => :triumphant
    (false, false) => :worried
    (false, true) => :crushed
  }
}

// `gaze` is 1 to look right, and -1 to look left.
pub view Head(look: Look, mood: Mood, gaze: Int, has_flag: Bool) {
  <g class="head look-{look.name} mood-{mood.name}">
    if has_flag {
      <g class="flag">
        <path class="pole" d="M0-120v-48"/><path class="gold" d="M1-168l30 9l-30 9z"/>
      </g>
    }
    <rect class="skin" x="-60" y="-68" width="120" height="68" rx="6"/>
    <rect class="trim" x="-70" y="-5" width="140" height="7" rx="3.5"/>
    for side in [-1, 1] {
      <Eye x={side * 23} mood={mood} gaze={gaze}/>
      <g transform="scale({side} 1)">
        <path class="line" d={mood.brow}/>
        <ellipse class="cheek" cx="42" cy="-21" rx="9" ry="6"/>
      </g>
    }
    <path class="line mouth" d={mood.mouth}/>
    match look {
      :cottage => <CottageHat/>
      :dovecote => <DovecoteHat/>
      :belfry => <BelfryHat/>
      :spire => <SpireHat/>
    }
    <rect class="trim" x="-72" y="-74" width="144" height="9" rx="4.5"/>
  </g>
}

view Eye(x: Int, mood: Mood, gaze: Int) {
  <g transform="translate({x} -38)">
    match mood {
      :triumphant => <path class="line" d="M-9 3q9-13 18 0"/>
      :crushed => <path class="line" d="M-9 0q9 8 18 0"/>
      else => <g class="eye">
        <circle class="white" r="10.5"/>
        <circle class="pupil" cx={gaze * 4} cy={if mood == :worried { -4 } else { 2 }} r="4.5"/>
        if mood == :smug { <path class="skin" d="M-10.5 0a10.5 10.5 0 0 1 21 0z"/> }
      </g>
    }
  </g>
}

view CottageHat() {
  <rect class="skin" x="-46" y="-122" width="16" height="40" rx="2"/>
  <path class="hat" d="M-70-72L0-134L70-72z"/>
  <circle class="gold" cy="-97" r="12"/>
  <path class="line fine" d="M-12-97h24M0-109v24"/>
}

view DovecoteHat() {
  <path class="hat" d="M-62-72q0-52 62-56q62 4 62 56z"/>
  for x in [-32, 0, 32] { <path class="pupil" d="M{x - 8}-78v-14a8 8 0 0 1 16 0v14z"/> }
  <path class="white" d="M22-124q-2-14 12-13q1-10 9-8q5 2 4 9q0 15-16 15l-20-1z"/>
  <path class="gold" d="M47-141l8 3l-8 2z"/>
  for x in -4..=4 {
    <circle class="white" cx={x * 12} cy="-2" r="4.5"/>
  }
}

view BelfryHat() {
  <path class="hat" d="M-46-72v-42h-10L0-138l56 24h-10v42z"/>
  <path class="pupil" d="M-24-72v-22a24 22 0 0 1 48 0v22z"/>
  <path class="gold bell" d="M-14-80q4-4 4-14q0-13 10-13t10 13q0 10 4 14z"/>
  <path
    class="pupil"
    d="M0-27q12-6 20 1q6 3 11-3q0 12-14 10q-11-1-17-4q-6 3-17 4q-14 2-14-10q5 6 11 3q8-7 20-1z"
  />
}

view SpireHat() {
  for x in [-52, 52] { <path class="hat" d="M{x - 11}-72l11-40l11 40z"/> }
  <path class="hat" d="M-38-72Q-10-96 0-144Q10-96 38-72z"/>
  <path class="gold" d="M0-102l7 11l-7 11l-7-11z"/>
  <circle class="monocle" cx="23" cy="-38" r="14"/>
  <path class="monocle" d="M36-32q16 10 16 28"/>
}

// The three children. Each is drawn with their feet at the origin, and the turners face right.
import ../rules/board { Side }

// Where a turner holds the ropes, measured from their feet.
pub const reach = 58
pub const hand_height = 146

pub type Mood = calm | worried | shocked | delighted

view Face(mood: Mood) {
  <circle class="cheek" cx="-15" cy="8" r="5"/>
  <circle class="cheek" cx="15" cy="8" r="5"/>
  if mood == :delighted {
    <path class="feature" d="M -14 -1 q 4 -7 8 0 M 6 -1 q 4 -7 8 0"/>
  } else {
    <g class="eyes"><circle cx="-10" cy="-2" r="3.2"/><circle cx="10" cy="-2" r="3.2"/></g>
  }
  match mood {
    :calm => <path class="feature" d="M -7 10 q 7 7 14 0"/>
    :worried => <path
      class="feature"
      d="M -8 14 q 3 -4 5.5 0 t 5.5 0 t 5 0 M -15 -8 l 8 -3 M 15 -8 l -8 -3"
    />
    :shocked => <ellipse class="mouth" cy="14" rx="5" ry="6.5"/>
    :delighted => <path class="mouth" d="M -9 8 a 9 10 0 0 0 18 0 Z"/>
  }
}

pub view Turner(side: Side, mood: Mood) {
  <g class="child {side.name}">
    <ellipse class="shadow" cx="4" rx="40" ry="6"/>
    <path class="limb" d="M -10 -70 L -14 -12 M 10 -70 L 16 -12"/>
    <path class="socks" d="M -13 -26 L -14 -12 M 14.5 -26 L 16 -12"/>
    <path class="shoes" d="M -16 -6 h 12 M 14 -6 h 12"/>
    <g class="body">
      <path class="limb" d="M -14 -130 Q -46 -108 -20 -92"/>
      if side == :left {
        <path class="clothes" d="M -16 -140 H 16 L 34 -62 Q 0 -52 -34 -62 Z"/>
        <path class="dots" d="M -18 -72 h 0 M 0 -68 h 0 M 18 -72 h 0 M -10 -86 h 0 M 10 -86 h 0"/>
      } else {
        <path class="shorts" d="M -22 -88 H 22 L 25 -52 H 3 L 0 -66 L -3 -52 H -23 Z"/>
        <rect class="clothes" x="-23" y="-142" width="46" height="60" rx="12"/>
        <path class="stripes" d="M -23 -120 h 46 M -23 -102 h 46"/>
      }
      <g transform="translate(2 -168)"><TurnerHead side={side} mood={mood}/></g>
    </g>
    <path class="limb" d="M 14 -130 Q 42 -116 {reach - 4} {4 - hand_height}"/>
    <rect class="handle" x={reach - 14} y={-hand_height - 6} width="22" height="12" rx="6"/>
    <circle class="skin" cx={reach - 5} cy={-hand_height} r="8"/>
  </g>
}

view TurnerHead(side: Side, mood: Mood) {
  if side == :left {
    <circle class="hair" cx="-27" cy="-27" r="16"/>
    <circle class="hair" cx="25" cy="-28" r="16"/>
    <circle class="skin" r="30"/>
    <path class="hair" d="M -31 2 A 31 33 0 1 1 31 0 Q 22 -16 3 -21 Q -14 -16 -31 2 Z"/>
    <path class="ribbon" d="M -28 -16 l 12 -13 M 27 -18 l -13 -12"/>
  } else {
    <path class="hair" d="M -30 -14 q -10 14 -3 28 l 12 -4 Z"/>
    <circle class="skin" r="30"/>
    <path class="hair" d="M -30 -14 H 28 l -4 5 l -8 -3 l -7 3 l -9 -3 l -14 3 L -29 6 Z"/>
    <path class="clothes" d="M -31 -13 C -30 -44 28 -44 30 -15 Z"/>
    <path class="peak" d="M -26 -15 L -46 -10"/>
  }
  <g transform="translate(5 2)"><Face mood={mood}/></g>
}

pub view Jumper(mood: Mood) {
  <g class="child jumper" class.sitting={mood == :shocked}>
    if mood == :shocked {
      <path class="limb" d="M -8 -35 L -44 -30 M 8 -35 L 44 -30"/>
      <path class="shoes" d="M -46 -31 l -3 -8 M 46 -31 l 3 -8"/>
      <ellipse class="dizzy" cy="-134" rx="30" ry="7"/>
    } else {
      <path class="limb" d="M -7 -40 L -10 -9 M 7 -40 L 10 -9"/>
      <path class="shoes" d="M -16 -5 h 7 M 9 -5 h 7"/>
    }
    <path class="limb" d={arms(mood)}/>
    <path class="shorts" d="M -16 -46 H 16 L 18 -28 H 2 L 0 -35 L -2 -28 H -18 Z"/>
    <rect class="clothes" x="-17" y="-80" width="34" height="40" rx="10"/>
    <path
      class="badge-star"
      d="M 0 -68 l 2.6 5.5 l 6 0.8 l -4.4 4.2 l 1.1 6 L 0 -54.4 l -5.3 2.9 l 1.1 -6 l -4.4 -4.2 l 6 -0.8 Z"
    />
    <g transform="translate(0 -99) scale(0.8)">
      <path
        class="hair pigtails"
        d="M -24 -12 q -26 -8 -26 24 q 20 2 26 -24 M 24 -12 q 26 -8 26 24 q -20 2 -26 -24"
      />
      <circle class="skin" r="30"/>
      <path class="hair" d="M -31 2 A 31 33 0 1 1 31 2 Q 26 -14 12 -19 Q -8 -10 -24 -13 Z"/>
      <g transform="translate(0 3)"><Face mood={mood}/></g>
    </g>
  </g>
}

table arms(mood: Mood) -> Str {
  :calm or :worried      => "M -13 -72 Q -28 -62 -32 -48 M 13 -72 Q 28 -62 32 -48"
  :shocked or :delighted => "M -13 -72 Q -38 -78 -46 -106 M 13 -72 Q 38 -78 46 -106"
}

// A visitor, drawn around the middle of their face, and turned toward the robot on their left.
import ../rules/expression { Expression }
import ../rules/feeling { Verdict }
import ../stories/visitors { Hair, Looks }

// Their face shows what they feel, which is the expression that they hope to see in return.
pub view Person(
  looks: Looks,
  feels: Expression,
  is_talking: Bool = false,
  verdict: Verdict? = none,
) {
  live shows = match verdict {
    some(:hurt) => Expression.outraged
    some(:puzzled) => :concerned
    else => feels
  }

  <g class="person" data-skin={looks.skin} data-hair={looks.hair_color} data-coat={looks.coat}>
    <path class="coat" d="M -84 170 C -84 78 -52 52 0 52 S 84 78 84 170 Z"/>
    <path class="collar" d="M -28 55 L -4 98 L 26 55 Z"/>
    <g class="nod" data-verdict={verdict}>
      <path class="hair" d={hair_behind(looks.hair)}/>
      <circle class="skin" cx="50" cy="6" r="11"/>
      <ellipse class="skin" rx="50" ry="58" cy="6"/>
      <path class={if looks.hair == :cap { "coat" } else { "hair" }} d={hair_in_front(looks.hair)}/>
      <circle class="cheek" cx="22" cy="26" r="9"/>
      <circle class="eye" cx="-26" cy="4" r="4"/>
      <circle class="eye" cx="10" cy="4" r="4"/>
      if looks.has_glasses {
        <path
          class="line"
          d="M -13 4 a 13 13 0 1 0 0 0.1 h 10 a 13 13 0 1 0 0 -0.1 M 23 3 l 26 -4"
        />
      }
      <path class="line" d="M -9 10 q -13 14 2 16"/>
      <path class="line thick" d={eyebrows(@shows)}/>
      if @shows == :sorry { <path class="tear" d="M 13 14 q -8 13 0 14 q 8 -1 0 -14"/> }
      if is_talking {
        <g transform="translate(-7 42)"><ellipse class="talking" rx="10" ry="7"/></g>
      } else {
        <path class="line thick" d={mouth(@shows)}/>
      }
    </g>
  </g>
}

table eyebrows(shows: Expression) -> Str {
  :attentive => "M -35 -13 h 16 M 3 -13 h 16"
  :delighted => "M -35 -16 q 8 -8 16 -2 M 3 -18 q 8 -6 16 2"
  :sorry     => "M -36 -10 l 16 -9 M 3 -19 l 16 9"
  :concerned => "M -35 -12 l 16 -2 M 3 -19 q 8 -8 16 0"
  :amused    => "M -35 -18 q 8 -7 16 0 M 3 -13 h 16"
  :outraged  => "M -36 -19 l 17 9 M 2 -10 l 17 -9"
}

table mouth(shows: Expression) -> Str {
  :attentive => "M -18 41 q 11 4 22 0"
  :delighted => "M -24 36 q 17 22 34 0"
  :sorry     => "M -19 46 q 12 -11 24 0"
  :concerned => "M -19 43 q 6 -5 12 0 t 12 -1"
  :amused    => "M -20 40 q 18 12 31 -6"
  :outraged  => "M -21 47 q 14 -13 28 0"
}

table hair_behind(hair: Hair) -> Str {
  :bun           => "M 14 -46 a 22 22 0 1 1 0.1 0 Z"
  :curls         => "M -48 20 a 20 20 0 0 1 -8 -36 a 22 22 0 0 1 20 -36 a 26 26 0 0 1 40 -12 a 26 26 0 0 1 42 16 a 22 22 0 0 1 16 38 a 20 20 0 0 1 -12 36 Z"
  :bob           => "M -58 50 C -72 -40 -40 -62 2 -62 S 76 -40 66 50 Z"
  :tufts         => "M -46 6 a 16 16 0 0 1 2 -32 H 44 a 17 17 0 0 1 6 32 Z"
  :cap or :quiff => "M -48 -4 L -50 -26 H 52 L 54 0 Z"
}

table hair_in_front(hair: Hair) -> Str {
  :bun   => "M -50 -6 C -52 -70 56 -70 51 -2 Q 30 -16 -4 -38 Q -24 -20 -50 -6 Z"
  :curls => "M -46 -20 Q -36 -58 2 -56 T 48 -18 a 14 14 0 0 1 -24 -12 a 15 15 0 0 1 -24 -2 a 15 15 0 0 1 -24 2 a 14 14 0 0 1 -22 10 Z"
  :bob   => "M -50 -8 C -52 -72 56 -72 53 14 Q 40 -4 36 -28 H -40 Z"
  :tufts => "M -8 -52 q -4 -12 4 -16 q -2 10 2 16 q 4 -10 12 -10 q -8 4 -8 11 Z"
  :cap   => "M -76 -24 Q -64 -36 -46 -38 C -34 -74 60 -72 54 -22 Q -10 -34 -76 -24 Z"
  :quiff => "M -46 -22 C -76 -66 -24 -78 10 -62 Q 58 -58 51 -4 Q 38 -14 34 -32 Q -10 -24 -34 -34 Z"
}

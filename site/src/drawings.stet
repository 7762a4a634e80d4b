// The boats and the scenery. They all head left, and are only decoration: whatever they show is
// also said in words beside them.
import ../../share/club { DinghyClass, SailColor }

// A boat is under way, with a smile and a wake, once both of its seats are filled.
pub view Motorboat(has_driver: Bool, has_helper: Bool) {
  live is_crewed = has_driver and has_helper

  <svg class="motorboat" class.under-way={@is_crewed} viewBox="0 0 220 112" aria-hidden="true">
    <path class="frame" d="M160 66 166 26h8l4 40M170 26V6"/>
    <path class="pennant" d="M171 6l22 6-22 7z"/>
    <rect class="engine" x="186" y="48" width="22" height="24" rx="7"/>
    <rect class="engine" x="193" y="68" width="8" height="30" rx="3"/>
    <g class="helper" transform="translate(66 24)"><CrewFigure is_aboard={has_helper}/></g>
    <g class="driver" transform="translate(138 20)"><CrewFigure is_aboard={has_driver}/></g>
    <path class="windshield" d="M99 46l9-17h7v17z"/>
    <path class="console" d="M93 66l4-21h21l3 21z"/>
    <path class="keel" d="M26 80h160v18H58q-22-2-32-18z"/>
    <path class="tube" d="M18 52q50 11 166 10a13 13 0 0 1 0 26H62Q20 86 8 63q-3-13 10-11z"/>
    <path class="rope" d="M76 71q12 11 24 0q12 11 24 0q12 11 24 0q12 11 24 0"/>
    if @is_crewed {
      <circle class="eye" cx="40" cy="66" r="6"/>
      <circle class="pupil" cx="38" cy="66" r="3"/>
      <path class="face" d="M24 72q10 11 26 7"/>
      <path class="foam" d="M8 98q10-12 24-2t28 2 30 0 30 0 30 0 30 0 34-4"/>
    } else {
      <path class="face" d="M34 66q6 5 12 0M30 76q6 3 12 3"/>
    }
  </svg>
}

view CrewFigure(is_aboard: Bool) {
  <g class={if is_aboard { "aboard" } else { "missing" }}>
    <rect class="jacket" x="-13" y="14" width="26" height="34" rx="10"/>
    <circle class="head" r="11" cy="3"/>
    if is_aboard { <path class="cap" d="M-17 1h28a11 11 0 0 0-22-2z"/> }
  </g>
}

// Someone on the jetty. One who has offered to drive wears a driver's jacket.
pub view Volunteer(may_drive: Bool) {
  <svg class="volunteer" class.driver={may_drive} viewBox="-20 -12 40 72" aria-hidden="true">
    <path class="legs" d="M-6 44v13M6 44v13"/>
    <CrewFigure is_aboard={true}/>
  </svg>
}

pub view Sailboat(class: DinghyClass, color: SailColor) {
  <svg class="sailboat" viewBox="0 0 72 88" aria-hidden="true">
    if class is :feva | :mirror { <path class="jib" d="M23 16 6 64h17z"/> }
    <path class="sail" d={mainsail(class)} fill={color.paint}/>
    <path class="mast" d="M26 5v66M26 60h38"/>
    <circle class="head" cx="50" cy="67" r="5"/>
    <path class="hull" d="M4 69h62l-3 14H19Q8 80 4 69z"/>
    <path class="stripe" d="M10 75h53" stroke={color.paint}/>
  </svg>
}

// An Optimist's sail has four sides.
table mainsail(class: DinghyClass) -> Literal {
  :optimist => "M28 17 54 5q9 26 9 53H28z"
  else      => "M28 4q27 20 35 54H28z"
}

// A racing place that nobody has entered for.
pub view EmptySail() {
  <svg class="sailboat missing" viewBox="0 0 72 88" aria-hidden="true">
    <path d="M28 8q25 20 33 52H28zM6 69h58l-3 13H19Q10 79 6 69z"/>
  </svg>
}

pub view Headland() {
  <svg class="headland" viewBox="0 0 360 170" aria-hidden="true">
    <circle class="sun" cx="190" cy="62" r="28"/>
    <path class="cloud" d="M128 84a13 13 0 0 1 6-25 19 19 0 0 1 36-3 14 14 0 0 1 12 28z"/>
    <path class="far-hill" d="M40 170q70-52 150-30t170-34v64z"/>
    <path class="tower" d="M282 137l7-79h18l7 79z"/>
    <path class="band" d="M287.5 74h21l1.2 14h-23.4zM285 102h26l1.2 14h-28.4zM285 44l13-13 13 13z"/>
    <rect class="lamp" x="290" y="44" width="16" height="14"/>
    <path class="near-hill" d="M170 170q60-52 130-49t60 5v44z"/>
  </svg>
}

// The drawings of guests, gondolas and masks. Each is drawn around the middle of its square.
import ./cast { Figure, Guest, House, Mask }

table skin_of(guest: Guest) -> Literal {
  :alba or :nives  => "#f8d9c0"
  :bruno or :livia => "#a86b45"
  :chiara or :orso => "#dda67c"
  :dario or :marco => "#eec19b"
}

table hair_of(guest: Guest) -> Literal {
  :alba or :orso    => "#a8431f"
  :bruno or :livia  => "#1f1414"
  :chiara or :marco => "#4d2c1a"
  :dario or :nives  => "#d9d3cc"
}

fn has_beard(guest: Guest) -> Bool { guest is :bruno | :dario | :marco | :orso }

// The gown and the hull have the color of the guest's own house.
pub view Passenger(guest: Guest) {
  <g class={guest.house.name}>
    if not has_beard(guest) {
      <path d="M-18-16Q-27 4-22 14H22Q27 4 18-16Z" fill={hair_of(guest)}/>
    }
    <path class="gown" d="M-27 31Q-27 8-9 5H9Q27 8 27 31Z"/>
    <path class="ruff" d="M-15 4Q-16 11-9 10Q-7 15 0 12Q7 15 9 10Q16 11 15 4Z"/>
    <circle cy="-15" r="19" fill={hair_of(guest)}/>
    <ellipse cy="-10" rx="16.5" ry="18" fill={skin_of(guest)}/>
    if has_beard(guest) {
      <path d="M-15-3Q-11 11 0 12Q11 11 15-3Q8 1 0-2Q-8 1-15-3Z" fill={hair_of(guest)}/>
    }
    <path class="lips" d="M-4.5 1.5Q0 3 4.5 1.5Q0 7-4.5 1.5Z"/>
  </g>
}

pub view Gondola(guest: Guest) {
  <g class={guest.house.name}>
    <path class="pole" d="M-36 2L-47 44"/>
    <path class="hull" d="M-52 10Q-42 24-22 23H22Q41 24 48 6L51 8Q47 41 20 41H-20Q-46 41-52 10Z"/>
    <path class="prow" d="M49 9L47-6Q51-11 54-5M48 0H54M49 4H55"/>
    <text class="name" y="36.5">{guest.title}</text>
  </g>
}

// A mask, drawn where it would sit on a passenger's face.
pub view Disguise(mask: Mask) {
  <g class="mask {mask.house.name}" transform="translate(0 -14)">
    match mask.figure {
      :lion => <Mane/>
      :fox => <Ears/>
      :jester => <Bells/>
      :heron => <Plume/>
    }
    <path d="M-20-5Q-11-15 0-11Q11-15 20-5Q19 9 8 9Q3 8 0 5Q-3 8-8 9Q-19 9-20-5Z"/>
    <path class="eyes" d="M-14-2Q-8-7-3.5 0Q-9 4-14-2ZM14-2Q8-7 3.5 0Q9 4 14-2Z"/>
    match mask.figure {
      :lion => <path class="eyes" d="M-4.5 4H4.5L0 9Z"/>
      :fox => <path class="pale" d="M-21 1Q-9 8 0 2Q9 8 21 1Q12 10 0 13Q-12 10-21 1Z"/>
      :jester => <path class="shaded" d="M0-10L3-5L0 0L-3-5Z"/>
      :heron => <path class="pale" d="M-3 0Q14 0 37 16Q12 13-4 9Z"/>
    }
  </g>
}

view Mane() {
  for angle in [-100, -75, -50, -25, 0, 25, 50, 75, 100] {
    <path
      class="shaded"
      d="M-6-14Q-10-25 0-31Q10-25 6-14Z"
      transform="translate(0 1) rotate({angle})"
    />
  }
  <path d="M-19-2Q-19-20 0-20Q19-20 19-2Z"/>
}

view Ears() {
  <path d="M-20-3L-22-33L-5-17H5L22-33L20-3Z"/>
  <path class="shaded" d="M-17-13L-18.5-25L-10-16ZM17-13L18.5-25L10-16Z"/>
}

view Bells() {
  <path class="shaded" d="M-18-6Q-20-17-29-13Q-22-33-4-12ZM18-6Q20-17 29-13Q22-33 4-12Z"/>
  <path d="M-9-10Q-7-24 0-29Q7-24 9-10Z"/>
  <circle class="pale" cx="-29" cy="-10" r="3.5"/>
  <circle class="pale" cy="-30" r="3.5"/>
  <circle class="pale" cx="29" cy="-10" r="3.5"/>
}

view Plume() {
  for angle in [-62, -36, -10] {
    <path class="pale" d="M0 0Q-9-14-3-27Q7-15 0 0Z" transform="translate(-3 -7) rotate({angle})"/>
  }
  <path d="M-17-6Q-12-19 2-18Q14-18 18-6Z"/>
}

table strokes_of(figure: Figure) -> Literal {
  :lion   => "M0 6V-6M-3.5-2.5L0-6L3.5-2.5M-3.5 2L0-1.5L3.5 2"
  :fox    => "M-6-5L-2 1.5M6-5L2 1.5M0 5.5v0"
  :jester => "M-6-2L-3.5 1M6-2L3.5 1M0-1V-5M0 5v0"
  :heron  => "M-6.5-3V0Q-6.5 4-3.5 4.5M6.5-3V0Q6.5 4 3.5 4.5M0-1V-5M0 5v0"
}

// A token that hints at how a mask moves, and goes wherever the mask does.
pub view StrokeToken(mask: Mask) {
  <g class="token {mask.house.name}" transform="translate(-39 0)">
    <circle r="10.5"/>
    <path d={strokes_of(mask.figure)}/>
  </g>
}

pub view Emblem(house: House) {
  <g class="emblem {house.name}">
    match house {
      :sun => {
        <circle r="5.5"/>
        for ray in 0..8 { <path d="M-2-7L0-11.5L2-7Z" transform="rotate({ray * 45})"/> }
      }
      :moon => <path d="M3-10A10 10 0 1 0 10 4A8.5 8.5 0 0 1 3-10Z"/>
    }
  </g>
}

// A guest in a mask, as a small picture to stand beside some words.
pub view Portrait(guest: Guest, mask: Mask) {
  <svg class="portrait" viewBox="-40 -50 80 80" aria-hidden="true">
    <Passenger guest={guest}/>
    <Disguise mask={mask}/>
  </svg>
}

// The parts of the picture that never change: the palace, the water and the bridge.
import ./canal { Square, ball_row, guard_of, lanes }
import ./cast { House }
import ./figures { Emblem }
import ./layout {
  bridge_height, bridge_top, height, lane_width, quay_width, row_height, water_top, width,
}

pub view Backdrop() {
  <defs>
    <linearGradient id="water" x2="0" y2="1">
      <stop offset="0" stop-color="#1c6270"/>
      <stop offset="0.45" stop-color="#104657"/>
      <stop offset="1" stop-color="#0a2c42"/>
    </linearGradient>
    <linearGradient id="candlelight" x2="0" y2="1">
      <stop offset="0" stop-color="#fff3c4"/>
      <stop offset="1" stop-color="#f59e42"/>
    </linearGradient>
    <radialGradient id="glow">
      <stop offset="0" stop-color="#ffd98a" stop-opacity="0.55"/>
      <stop offset="1" stop-color="#ffd98a" stop-opacity="0"/>
    </radialGradient>
    <pattern id="brickwork" width="28" height="28" patternUnits="userSpaceOnUse">
      <rect width="28" height="28" fill="#74384a"/>
      <path d="M14 2L26 14L14 26L2 14Z" fill="none" stroke="#8d4a58" stroke-width="2"/>
    </pattern>
  </defs>
  <Water/>
  <Quays/>
  <Palace/>
}

view Water() {
  <rect y={water_top} width={width} height={height - water_top} fill="url(#water)"/>
  <ellipse cx={width / 2} cy={water_top} rx="300" ry="130" fill="url(#glow)" opacity="0.6"/>
  for row in 0..ball_row {
    for lane in 0..lanes {
      middle = layout.middle_of(Square { lane, row })
      <g transform="translate({middle.x} {middle.y})">
        <rect
          class="square"
          class.alternate={(lane + row) % 2 == 0}
          x={-lane_width / 2}
          y={-row_height / 2}
          width={lane_width}
          height={row_height}
        />
      </g>
    }
  }
}

pub view Ripples() {
  for row in 0..ball_row {
    for lane in 0..lanes {
      // The odd multiples only scatter them.
      middle = layout.middle_of(Square { lane, row })
      x = middle.x + (lane * 37 + row * 53) % 44 - 36
      y = middle.y + (lane * 29 + row * 17) % 56 - 26
      <path class="ripple" d="M{x} {y}q5-4 10 0t10 0t10 0"/>
    }
  }
}

// The quays carry the names of the rows and the lanes.
view Quays() {
  <path
    class="quay"
    d="M0 {water_top}h{quay_width}V{height - 22}H{width - quay_width}V{water_top}H{width}V{height}H0Z"
  />
  for row in 0..ball_row {
    y = layout.middle_of(Square { lane: 0, row }).y
    <text class="coordinate" x={quay_width / 2} y={y + 5}>"{row + 1}"</text>
    <g transform="translate({width - quay_width / 2} {y})"><Lantern/></g>
  }
  for lane in 0..lanes {
    <text class="coordinate" x={layout.lane_middle(lane)} y={height - 6}>
      "{Char(u8('a' + lane))}"
    </text>
  }
}

view Lantern() {
  <circle r="26" fill="url(#glow)"/>
  <path class="lantern" d="M-5-6H5L3.5 6H-3.5ZM-6-6L0-11L6-6" fill="url(#candlelight)"/>
}

view Palace() {
  <rect width={width} height={water_top} fill="url(#brickwork)"/>
  <rect class="stone" width={width} height="9"/>
  for dentil in 0..width / 18 + 1 {
    <path class="stone" d="M{dentil * 18} 8q9 14 18 0Z"/>
  }
  for house in House.all {
    for place in 0..2 {
      point = layout.balcony(house, place)
      <g transform="translate({point.x} {point.y})"><Balcony house={house}/></g>
    }
  }
  for x in [36, width - 36] {
    <path
      class="window"
      d="M-15 32V-18Q-15-32 0-42Q15-32 15-18V32ZM0-42V32M-15-10H15"
      transform="translate({x} 86)"
    />
  }
  <g transform="translate({width / 2} 86)"><Doorway/></g>
  for step in 0..4 {
    <rect
      class="step"
      y={water_top - 44 + 11 * step}
      width={width}
      height="11"
      opacity={1.0 - 0.13 * F64(step)}
    />
  }
  <path class="carpet" d="M{width / 2 - 44} {water_top - 44}h88l14 44h-116Z"/>
}

// An empty balcony shows the emblem of the house that it's kept for.
view Balcony(house: House) {
  <g class={house.name}>
    <path class="alcove" d="M-40 44V-22Q-40-46-14-52Q-3-55 0-62Q3-55 14-52Q40-46 40-22V44Z"/>
    <g transform="translate(0 -10) scale(1.5)" opacity="0.55"><Emblem house={house}/></g>
    <rect class="stone" x="-46" y="30" width="92" height="6" rx="2"/>
    for baluster in 0..8 {
      <rect class="stone" x={baluster * 11 - 41} y="36" width="5" height="14" rx="2"/>
    }
    <rect class="stone" x="-46" y="48" width="92" height="5"/>
  </g>
}

view Doorway() {
  <circle r="120" fill="url(#glow)"/>
  <path class="window" d="M-58 56V-14Q-58-46-20-54Q-4-58 0-66Q4-58 20-54Q58-46 58-14V56Z"/>
  <path
    class="chandelier"
    d="M0-62V-30M-20-38Q-18-26 0-28Q18-26 20-38M-10-40Q-9-30 0-30Q9-30 10-40"
  />
  for x in [-24, 24] {
    <g class="dancers" transform="translate({x} 0)">
      <circle cx="-7" cy="8" r="5"/>
      <circle cx="7" cy="5" r="5"/>
      <path d="M-9 14H-3L0 18L3 11H11L13 56H5L4 40L3 56H-22Q-19 34-9 28Z"/>
    </g>
  }
}

// The bridge is drawn over the gondolas, so that they slide beneath it.
pub view Bridge() {
  <g transform="translate(0 {bridge_top})">
    <rect class="abutment" y="16" width={quay_width} height={bridge_height - 16}/>
    <rect
      class="abutment"
      x={width - quay_width}
      y="16"
      width={quay_width}
      height={bridge_height - 16}
    />
    for lane in 0..lanes {
      <g transform="translate({layout.lane_middle(lane)} 0)"><Arch house={guard_of(lane)}/></g>
    }
    for baluster in 0..width / 14 + 1 {
      <rect class="stone" x={baluster * 14} y="4" width="6" height="13" rx="3"/>
    }
    <rect class="stone" width={width} height="5"/>
    <rect class="stone" y="15" width={width} height="4"/>
    for pier in [1, 2, 4, 5] {
      <g transform="translate({quay_width + pier * lane_width} 44)">
        <Guard house={guard_of(pier)}/>
      </g>
    }
    <g transform="translate({width / 2} 42) scale(1.4)"><Lantern/></g>
  </g>
}

view Arch(house: House) {
  <g class={house.name}>
    <path class="underpass" d="M-42 78Q-42 38 0 38Q42 38 42 78Z"/>
    <path class="abutment" d="M-56.5 16H56.5V78H42Q42 38 0 38Q-42 38-42 78H-56.5Z"/>
    <path class="archway" d="M-42 78Q-42 38 0 38Q42 38 42 78"/>
    <path class="banner" d="M-16 17H16V46L0 55L-16 46Z"/>
    <g transform="translate(0 34)"><Emblem house={house}/></g>
  </g>
}

view Guard(house: House) {
  <g class="guard {house.name}">
    <path class="halberd" d="M12 30V-24M12-20l5 3l-5 4"/>
    <path class="livery" d="M-9 30L-7 2Q0-3 7 2L9 30Z"/>
    <circle cy="-6" r="6" fill="#eec19b"/>
    <path class="helmet" d="M-10-7Q-6-9-6-12Q0-20 6-12Q6-9 10-7Z"/>
  </g>
}

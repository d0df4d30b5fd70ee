// The elephant herself, who faces right and stands on y = 730. Each joint is a group whose origin
// is its pivot, so that puppet.css can turn it.
import ./breeds { Breed }

// The angles of her head and of each joint of her trunk, in degrees.
pub table Pose | head: Int | trunk: [Int; 9] {
  slumped      | 11        | [-12, -1, 0, -2, -8, -26, -36, -16, -6]
  sniffing     | 7         | [-12, -3, -3, -8, -18, -30, -34, -32, -26]
  alert        | 0         | [-4, 2, 3, 2, -6, -18, -30, -36, -36]
  trumpeting   | -9        | [-26, -36, -38, -34, -24, -8, 8, 16, 18]
}

// `children` is what shows through her side.
pub view Puppet(breed: Breed, pose: Pose, children: view(), ...g) {
  <g class="puppet {breed.name}" ...>
    <ellipse class="shadow" cx="400" cy="732" rx="370" ry="16"/>
    <g class="frame">
      <Strings/>
      <Leg x={215} class="hind far"/>
      <Leg x={510} class="fore far"/>
      <Tail/>
      <g class="barrel">
        <Howdah/>
        if breed == :mammoth { <Fringe/> }
        <Barrel/>
      </g>
      <Leg x={160} class="hind near"/>
      <Leg x={565} class="fore near"/>
      <Head breed={breed} pose={pose}/>
      children()
    </g>
  </g>
}

// Whoever works her is somewhere above, out of sight.
view Strings() {
  <linearGradient id="fading" gradientUnits="userSpaceOnUse" x1="0" y1="150" x2="0" y2="-110">
    <stop offset="0" stop-color="#fff0d2" stop-opacity="0.8"/>
    <stop offset="1" stop-color="#fff0d2" stop-opacity="0"/>
  </linearGradient>
  <path class="string" d="M 190 175 L 215 -110 M 540 150 L 520 -110 M 690 170 L 640 -110"/>
}

view Barrel() {
  <path
    class="wood"
    d="M 126 250 C 140 160 230 128 340 132 C 440 134 520 120 590 160 C 650 200 650 420 600 490 C 560 548 450 564 350 564 C 250 564 160 548 122 480 C 95 420 110 310 126 250 Z"
  />
  <path
    class="seam"
    d="M 132 232 Q 350 190 620 215 M 116 295 H 630 M 108 355 H 630 M 110 415 H 620 M 150 512 Q 350 575 575 515"
  />
  <path class="band" d="M 186 166 Q 140 290 158 420"/>
  <path class="rivets" d="M 183 174 Q 140 290 158 420"/>
}

view Fringe() {
  for tassel in 0..15 {
    across = tassel - 7
    <path
      class="leather"
      transform="translate({352 + across * 26} {556 - across * across * 2 / 3})"
      d="M -15 -10 Q -16 24 0 44 Q 16 24 15 -10 Z"
    />
  }
}

view Howdah() {
  <g transform="translate(352 134)">
    <path class="post" d="M -66 0 V -74 M 66 0 V -74 M 0 -118 V -146"/>
    <path class="pennant" d="M 0 -146 l -38 9 l 38 10 Z"/>
    <circle class="lamp" cy="-52" r="9"/>
    <path
      class="cloth"
      d="M -88 -72 Q -30 -86 0 -120 Q 30 -86 88 -72 q -11 16 -22 0 q -11 16 -22 0 q -11 16 -22 0 q -11 16 -22 0 q -11 16 -22 0 q -11 16 -22 0 q -11 16 -22 0 q -11 16 -22 0 Z"
    />
    <path class="paint" d="M -78 -28 H 78 L 70 6 H -70 Z"/>
    <path class="rivets" d="M -60 -12 H 62"/>
  </g>
}

view Tail() {
  <g transform="translate(122 268)">
    <g class="tail">
      <path class="rope" d="M 0 0 Q -44 40 -42 150"/>
      <path class="cloth" d="M -42 140 Q -70 180 -46 214 Q -16 180 -42 140 Z"/>
    </g>
  </g>
}

view Leg(x: Int, ...g) {
  <g class="leg" transform="translate({x} 455)" ...>
    <g class="thigh">
      <g transform="translate(0 135)">
        <g class="shin">
          <path
            class="wood"
            d="M -40 0 H 40 Q 36 80 48 130 Q 48 140 38 140 H -38 Q -46 140 -46 130 Q -36 80 -40 0 Z"
          />
          <path class="seam" d="M -13 30 V 90 M 13 30 V 90"/>
          <path class="band" d="M -38 94 H 39"/>
          <path
            class="ivory"
            d="M -18 139 a 10 16 0 0 1 20 0 a 10 17 0 0 1 21 0 a 10 16 0 0 1 21 0 Z"
          />
        </g>
      </g>
      <path class="wood" d="M -56 0 A 56 60 0 0 1 56 0 L 41 135 A 41 38 0 0 1 -41 135 Z"/>
      <path class="seam" d="M -20 30 L -15 112 M 20 30 L 15 112"/>
      <Pin y={0} radius={22}/>
      <Pin y={135} radius={14}/>
    </g>
  </g>
}

view Pin(y: Int, radius: Int) {
  <circle class="brass" cy={y} r={radius}/>
  <path class="slot" d="M {-radius / 2} {y} H {radius / 2}"/>
}

view Head(breed: Breed, pose: Pose) {
  <g transform="translate(620 260)">
    <g class="head" style.rotate="{pose.head}deg">
      <g transform="translate(140 52)"><Trunk angles={pose.trunk} joint={0}/></g>
      <path
        class="wood"
        d="M -24 -92 C 4 -156 104 -164 148 -102 C 178 -60 184 0 185 54 Q 140 72 98 78 C 92 116 50 134 18 112 C -36 78 -48 -30 -24 -92 Z"
      />
      <path class="seam" d="M 150 6 q 16 4 32 -2 M 144 28 q 20 5 39 -2 M 92 86 q -20 14 -40 2"/>
      <path
        class="paint"
        d="M 28 -137 C 74 -154 120 -140 148 -102 Q 170 -70 177 -26 Q 130 -96 28 -137 Z"
      />
      <path class="rivets" d="M 52 -130 Q 128 -104 166 -50"/>
      <path class="ivory" d={tusk(breed)}/>
      <path class="band" d="M 90 70 L 116 55"/>
      <Eye/>
      <Ear/>
    </g>
  </g>
}

table tusk(breed: Breed) -> Str {
  :calf     => "M 86 66 C 98 92 122 106 152 102 C 136 92 124 74 116 52 Z"
  :elephant => "M 86 66 C 110 120 170 150 238 108 C 180 120 140 96 116 52 Z"
  :mammoth  => "M 86 66 C 110 190 330 200 268 34 C 274 150 150 140 116 52 Z"
}

view Eye() {
  <g transform="translate(108 -26)">
    <g class="open-eye">
      <circle class="ivory" r="17"/>
      <circle class="pupil" cx="4" r="10"/>
      <circle class="glint" cx="8" cy="-4" r="3.5"/>
    </g>
    <path class="lashes shut-eye" d="M -18 0 Q 0 16 18 0 M -12 6 l -5 8 M 0 9 v 9 M 12 6 l 5 8"/>
    <path class="lashes" d="M -20 -26 Q -2 -36 16 -28"/>
  </g>
}

view Ear() {
  <g transform="translate(46 -84)">
    <g class="ear">
      <path
        class="leather"
        d="M 0 0 C -30 -52 -124 -40 -130 36 C -134 100 -96 128 -84 170 C -70 214 -24 204 -8 150 C 14 100 20 40 0 0 Z"
      />
      <path
        class="stitches"
        d="M -10 6 C -36 -34 -110 -24 -115 38 C -118 96 -82 122 -70 164 C -60 192 -34 186 -22 146"
      />
      <path
        class="seam"
        d="M -6 30 Q -50 10 -90 30 M -4 56 Q -46 56 -82 88 M -8 84 Q -36 104 -48 148"
      />
      <circle class="brass" cx="-4" cy="12" r="9"/>
    </g>
  </g>
}

// Draws the trunk from this joint to its tip. Each length tucks under the one before.
view Trunk(angles: [Int], joint: Int) {
  live top = 44 - joint * 7 / 2
  live bottom = @top - 3

  <g class="joint" style.rotate="{angles[joint]}deg">
    if joint + 1 < angles.size {
      <g transform="translate(0 37)"><Trunk angles={angles} joint={joint + 1}/></g>
    } else {
      <ellipse class="cloth" cy="44" rx="16" ry="8"/>
    }
    <path
      class="wood"
      d="M {-@top} 0 A {@top} {@top} 0 0 1 {@top} 0 L {@bottom} 39 Q 0 50 {-@bottom} 39 Z"
    />
  </g>
}

// The world behind her, in layers that slide past at different speeds while she walks.
import ./outlines { hills, houses, poplars, strip_width }
import ./route { Country, Hour }

const far_houses = houses(3, 12, 400)
const near_houses = houses(8, 8, 270)

pub view Scenery(country: Country, hour: Hour, is_moving: Bool) {
  <g class="scenery {hour.name} {country.name}" class.moving={is_moving}>
    <Sky/>
    <g class="land" key={country}>
      if country == :shore {
        <Sea/>
      } else {
        <Layer class="far"><Distance country={country}/></Layer>
        <Layer class="near"><Roadside country={country}/></Layer>
      }
    </g>
    <rect class="ground" x="-2000" y="700" width="6000" height="900"/>
    <Layer class="road">
      <path
        class="stones"
        d="M 40 30 h 50 m 120 34 h 70 m 90 -48 h 40 m 130 40 h 60 m 110 -22 h 44 m 150 34 h 66 m 70 -46 h 50"
      />
    </Layer>
  </g>
}

view Sky() {
  <linearGradient id="sky" gradientUnits="userSpaceOnUse" x1="0" y1="-60" x2="0" y2="620">
    <stop class="zenith" offset="0"/>
    <stop class="midway" offset="0.55"/>
    <stop class="horizon" offset="1"/>
  </linearGradient>
  <rect fill="url(#sky)" x="-2000" y="-2000" width="6000" height="2800"/>
  <g class="night-sky">
    <path class="stars" d={outlines.stars(1)}/>
    <path class="stars faint" d={outlines.stars(2)}/>
    <path class="moon" d="M 720 30 a 58 58 0 1 0 66 78 a 50 50 0 0 1 -66 -78 Z"/>
  </g>
  <circle class="sun" cx="880" cy="470" r="74"/>
}

// Repeats a strip often enough to cross the widest screen.
view Layer(children: view(), ...g) {
  <g ...>
    for strip in -1..3 {
      <g transform="translate({strip * strip_width} 702)">children()</g>
    }
  </g>
}

view Distance(country: Country) {
  match country {
    :town => {
      <path d={far_houses.walls}/>
      <path class="windows" d={far_houses.windows}/>
    }
    :woods => <path d={hills(2, 2, 300) + poplars(4, 16, 560)}/>
    :fields | :dunes | :shore => <path d={hills(5, 2, 330)}/>
  }
}

view Roadside(country: Country) {
  match country {
    :town => {
      <path d={near_houses.walls}/>
      <path class="windows" d={near_houses.windows}/>
    }
    :fields => {
      <path d={hills(6, 3, 130)}/>
      <path d={poplars(7, 5, 230)}/>
      <Windmill/>
    }
    :woods => <path d={poplars(9, 8, 620)}/>
    :dunes | :shore => <path d={hills(1, 3, 190)}/>
  }
}

view Windmill() {
  <g transform="translate(880 -250)">
    <path class="mill" d="M -44 200 L -22 0 Q 0 -34 22 0 L 44 200 Z"/>
    <g class="sails">
      for sail in 0..4 {
        <path
          transform="rotate({45 + sail * 90})"
          d="M 0 0 V -120 M -8 -24 L -17 -120 H 17 L 8 -24 Z"
        />
      }
    </g>
  </g>
}

view Sea() {
  <rect class="water" x="-2000" y="500" width="6000" height="210"/>
  <path
    class="sparkle"
    d="M 810 514 h 140 M 830 536 h 100 M 796 562 h 150 M 846 592 h 84 M 816 628 h 110"
  />
  <Layer class="surf">
    <path d="M 60 -150 h 90 m 200 -24 h 60 m 130 80 h 120 m 330 -50 h 80 M 140 -50 h 130 m 420 14 h 100 m 200 -30 h 120 M 0 -4 h 1200"/>
  </Layer>
}

// The puppeteers who go along with her, and show how large she is.
pub view Crew(is_walking: Bool) {
  for i, x in [50, 330, 385, 935] key i {
    <g
      class="puppeteer"
      class.marching={is_walking}
      transform="translate({x} {768 - i % 2 * 8})"
      style.--place={i}
    >
      <path class="trouser" d="M 0 -22 v 22"/>
      <path class="trouser other" d="M 0 -22 v 22"/>
      <path class="pole" d="M 3 -38 L 16 -34 M 14 -20 L 22 -84 h 10 v 6"/>
      <circle class="lantern" cx="32" cy="-70" r="7"/>
      <path class="coat" d="M -6 -48 H 6 L 11 -16 H -13 Z"/>
      <circle class="face" cy="-55" r="7"/>
      <path class="hat" d="M -11 -59 H 11 L 6 -62 V -72 H -6 V -62 Z"/>
    </g>
  }
}

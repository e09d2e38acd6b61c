// The toys, each drawn in a square of 48 units.
import ../rules/cast { Toy }

// A toy by itself. Whatever holds it has to give its name to screen readers.
pub view ToyIcon(toy: Toy, ...svg) {
  <svg viewBox="0 0 48 48" class="toy" data-toy={toy.name} aria-hidden="true" ...>
    <ToyShape toy={toy}/>
  </svg>
}

// A toy to put in a larger drawing.
pub view ToyShape(toy: Toy) {
  <use href="#toy-{toy.name}"/>
}

// The page draws this once, and every toy on it refers to it.
pub view ToyDrawings() {
  <svg class="drawings" aria-hidden="true">
    <defs>
      for toy in Toy.all {
        <g id="toy-{toy.name}" class="outlined"><Drawing toy={toy}/></g>
      }
    </defs>
  </svg>
}

view Drawing(toy: Toy) {
  match toy {
    :bear => <Bear/>
    :car => <Car/>
    :duck => <Duck/>
    :frog => <Frog/>
    :kite => <Kite/>
    :plane => <Plane/>
    :robot => <Robot/>
    :ship => <Ship/>
    :train => <Train/>
  }
}

view Bear() {
  <g fill="#b9793f">
    <ellipse cx="24" cy="35" rx="11" ry="10"/>
    <circle cx="11" cy="31" r="4"/>
    <circle cx="37" cy="31" r="4"/>
    <circle cx="14" cy="41" r="5"/>
    <circle cx="34" cy="41" r="5"/>
    <circle cx="13.5" cy="8" r="5"/>
    <circle cx="34.5" cy="8" r="5"/>
    <ellipse cx="24" cy="17" rx="13" ry="11.5"/>
  </g>
  <ellipse cx="24" cy="36" rx="4.5" ry="5" fill="#f0cf9f" stroke="none"/>
  <ellipse cx="24" cy="21" rx="5.5" ry="4.5" fill="#f0cf9f" stroke="none"/>
  <path d="M18.5 14.5v.6M29.5 14.5v.6M23.3 19.6h1.4" stroke-width="3"/>
}

view Car() {
  <path
    d="M3 34v-6q0-4 5-5l3-.5L15 13q1-2 4-2h9q3 0 4 2l5 9 4 1q4 1 4 6v5q0 2-2 2H5q-2 0-2-2z"
    fill="#e5463b"
  />
  <path d="M15.5 22l3-7H23v7zM27 15h2l3.5 7H27z" fill="#d9f1fb" stroke-width="1.2"/>
  <path d="M41.5 27.5h.5" stroke="#ffe07a" stroke-width="3.5"/>
  for x in [13, 35] {
    <circle cx={x} cy="36" r="5.5" fill="#4a3f47"/>
    <circle cx={x} cy="36" r="2" fill="#f4ead9" stroke="none"/>
  }
}

view Duck() {
  <path d="M37 13q5 0 9 1-1 6-10 6z" fill="#f5822b"/>
  <path d="M4 22q7 6 19 2a10 10 0 1 1 13-1q6 4 5 10-2 10-18 10Q4 43 4 22z" fill="#ffd43b"/>
  <path d="M15 31q2 7 10 6t7-7" fill="none"/>
  <path d="M32 13v.6" stroke-width="3"/>
}

view Frog() {
  <g fill="#62b946">
    <ellipse cx="9" cy="36" rx="6" ry="7"/>
    <ellipse cx="39" cy="36" rx="6" ry="7"/>
    <path d="M13 26q-3 17 11 17t11-17z"/>
    <path d="M9 16a7 7 0 1 1 13-4h4a7 7 0 1 1 13 4q7 15-15 15T9 16z"/>
    <path d="M11 44q4-7 9 0zM28 44q5-7 9 0z"/>
  </g>
  <path d="M15 12h.1M33 12h.1" stroke="#fff" stroke-width="8"/>
  <path d="M15.5 12v.5M32.5 12v.5" stroke-width="3.5"/>
  <path d="M15 22q9 7 18 0" fill="none"/>
}

view Kite() {
  <path d="M15 35q-1 8-7 6t-5 4" fill="none" stroke="#a0688f"/>
  <path d="M39 3 15 9v26l28-9z" fill="#f065a7"/>
  <path d="M39 3 15 9l15 7zM15 35l28-9-13-10z" fill="#ffc9e2"/>
  <path d="M6 36l-1 6 8-2-1 6z" fill="#f065a7" stroke-width="1.2"/>
}

view Plane() {
  <path d="M22 21 15 7h6l11 14z" fill="#ffd9a8"/>
  <path d="M3 13h5l5 7h20q9 0 9 6t-9 6H18Q5 31 3 13z" fill="#f78c2a"/>
  <path d="M21 27 13 42h7l12-15z" fill="#ffd9a8"/>
  <path d="M31 20q3 5 9 2" fill="#d9f1fb"/>
  <ellipse cx="44" cy="26" rx="1.8" ry="9" fill="#f4ead9"/>
}

view Robot() {
  <path d="M24 5v5"/>
  <circle cx="24" cy="4.5" r="2.6" fill="#e5463b"/>
  <g fill="#a5b3c2">
    <path d="M16 39h6v7h-8zM26 39h6l2 7h-8z"/>
    <rect x="6" y="27" width="6" height="11" rx="3"/>
    <rect x="36" y="27" width="6" height="11" rx="3"/>
    <rect x="12" y="26" width="24" height="14" rx="3"/>
    <rect x="11" y="9" width="26" height="16" rx="4"/>
  </g>
  <circle cx="18.5" cy="16" r="3" fill="#fff"/>
  <circle cx="29.5" cy="16" r="3" fill="#fff"/>
  <path d="M21 21.5h6" stroke-width="1.2"/>
  <rect x="19" y="30" width="10" height="6" rx="1.5" fill="#7fe0d4" stroke-width="1.2"/>
}

view Ship() {
  <path d="M23 3v31"/>
  <path d="M23 4q15 9 18 24H23z" fill="#8fc8f7"/>
  <path d="M19 11 7 28h12z" fill="#fff"/>
  <path d="M3 33h42q-3 11-11 11H14Q6 44 3 33z" fill="#2f74d6"/>
  <path d="M16 38.5h.1M24 38.5h.1M32 38.5h.1" stroke="#fff" stroke-width="3"/>
}

view Train() {
  <path d="M33 21 31 9h10l-2 12z" fill="#ffd43b"/>
  <g fill="#8d5fd8">
    <path d="M21 20h18q5 0 5 7.5T39 35H21z"/>
    <path d="M5 11h17v24H5z"/>
  </g>
  <rect x="2" y="7" width="23" height="5" rx="2.5" fill="#e4d4ff"/>
  <rect x="9.5" y="15.5" width="8" height="8" rx="1.5" fill="#d9f1fb" stroke-width="1.2"/>
  <g fill="#e4d4ff">
    <circle cx="13.5" cy="35.5" r="7.5"/>
    <circle cx="28.5" cy="38.5" r="4.5"/>
    <circle cx="39" cy="38.5" r="4.5"/>
  </g>
  <path d="M13.5 35.5h.1M28.5 38.5h.1M39 38.5h.1" stroke-width="3"/>
}

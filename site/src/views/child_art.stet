// The children's faces, each drawn in a square of 48 units.
import ../rules/cast { Child }

pub type Mood = glad | puzzled | cross

// A face on a disc of the child's color. Whatever holds it has to give its name to screen readers.
pub view Face(child: Child, mood: Mood = :glad, ...svg) {
  <svg viewBox="0 0 48 48" class="face" data-child={child.name} aria-hidden="true" ...>
    <Head child={child} mood={mood}/>
  </svg>
}

// A head to put in a larger drawing.
pub view Head(child: Child, mood: Mood) {
  <g class="outlined">
    match child {
      :ada => <Ada/>
      :milo => <Milo/>
      :zoe => <Zoe/>
    }
    <path d="M15 32h.1M33 32h.1" stroke="#f0705c" stroke-opacity=".45" stroke-width="5"/>
    <path d="M18.5 27v1M29.5 27v1" stroke-width="2.8"/>
    match mood {
      :glad => <path d="M20 33.5q4 4 8 0" fill="none"/>
      :puzzled => <ellipse cx="25" cy="35" rx="1.8" ry="2" fill="#8c3b32"/>
      :cross => <path d="M20.5 36q3.5-3 7 0" fill="none"/>
    }
  </g>
}

view Ada() {
  <circle cx="10.5" cy="13" r="7" fill="#42291f"/>
  <circle cx="37.5" cy="13" r="7" fill="#42291f"/>
  <circle cx="24" cy="26.5" r="15" fill="#dba06f"/>
  <path d="M9 26a15 15 0 0 1 30 0q-11-1-15-8-4 7-15 8z" fill="#42291f"/>
  <path d="M12.5 15.5h.1M15.5 13h.1M35.5 15.5h.1M32.5 13h.1" stroke="#ffc94d" stroke-width="3.6"/>
}

view Milo() {
  <circle cx="9" cy="28" r="3.2" fill="#e9b384"/>
  <circle cx="39" cy="28" r="3.2" fill="#e9b384"/>
  <circle cx="24" cy="26.5" r="15" fill="#e9b384"/>
  <path d="M9 25Q6 11 19 9l-1-4 6 3 4-4 1 5q13 2 10 16l-5-6-4 2-4-3-6 3-5-2z" fill="#8a4f26"/>
}

view Zoe() {
  <path d="M5 38q-2-31 19-31t19 31q-19 6-38 0z" fill="#5d3624"/>
  <circle cx="24" cy="27" r="14.5" fill="#e4ab7b"/>
  <path d="M9.5 23q1-13 14.5-13t14.5 13q-14.5-3-29 0z" fill="#5d3624" stroke="none"/>
  <path d="M34 14l-5-4-1 7zM34 14l6-3v7z" fill="#c3a2ff" stroke-width="1"/>
}

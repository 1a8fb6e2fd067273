// The whole singer, whose hind leg swings along with the magnified one.
import ./stage_geometry { phone_singer_shift, singer_x, singer_y }

// `stroke` goes from 0 to 1 along the row.
pub view Grasshopper(stroke: F64) {
  <g class="singer" style.--phone-shift="{phone_singer_shift}px">
    <g transform="translate({singer_x} {singer_y})">
      <path class="perch" d="M300 300Q250 127 140 74Q40 26-128 46Q30 44 140 96Q230 139 270 300Z"/>
      <path class="far limb" d="M-50 10l-20 12l-2 19l-9 1M-26 14l-12 12l2 14l-8 1"/>
      <path class="feeler" d="M-76-30Q-84-66-116-80M-70-32Q-68-72-92-96"/>
      <path class="belly" d="M-30-10Q40-14 90 4Q92 12 80 16Q20 30-34 18Z"/>
      <path class="fine" d="M10 6v17M24 6v17M38 6v16M52 6v15M66 6v12"/>
      <path class="wing" d="M-28-21Q40-22 102-8Q108 0 96 3Q30 10-26 2Z"/>
      <path class="fine" d="M-22-13Q40-13 96-4M-22-5Q30-3 80 1"/>
      <path class="body" d="M-62-25Q-42-30-18-23Q-26-4-26 17Q-46 22-60 12Z"/>
      <path class="body" d="M-58-24Q-68-38-82-30Q-96-16-88 12Q-82 23-70 17Q-54 4-58-24Z"/>
      <ellipse cx="-76" cy="-16" rx="7" ry="9" fill="#2b2012"/>
      <circle cx="-78" cy="-19" r="2.5" fill="white"/>
      <path class="fine" d="M-87 8q6 5 12 0"/>
      <path class="limb" d="M-48 14l-11 12l2 14l-10 1M-30 16l16 10l-2 14l10 1"/>
      <g
        class="hind-leg"
        transform="translate(-16 10) rotate({(-22.0 - 38.0 * stroke).to_fixed(1)})"
      >
        <path class="shin" d="M92 0L30 50l8 9"/>
        <path class="spines" d="M76 14l1 8M66 22l1 8M56 30l1 8M46 38l1 8"/>
        <path class="body" d="M-6 0Q-4-14 20-13Q56-10 90-4Q99 0 90 4Q56 8 22 13Q-4 14-6 0Z"/>
        <path class="fine" d="M10-4l6 6l-6 6M22-4l6 6l-6 6M34-4l5 5l-5 5M46-3l4 4l-4 4"/>
        <path class="tiny-pegs" d="M14-14L84-6"/>
        <circle cx="91" r="4" fill="#4b3a1c"/>
      </g>
    </g>
  </g>
}

// What a visitor sees.
import icons { Icon }
import ./sign_in { SignInForm }

pub view Welcome() {
  <main class="welcome">
    <div class="pitch dark">
      <p class="name"><Icon name={icons.satellite}/>"Room for Our Satellite"</p>
      <p class="question">"Will it still fit when it's finished?"</p>
      <p class="muted">
        "Parts get heavier between the first estimate and the scale. List yours, and see your likely final mass beside what you've booked, while there's still time to act."
      </p>
      <Fairing/>
    </div>
    <SignInForm/>
  </main>
}

// Three satellites share a fairing, each inside the outline of the room that it may grow into.
view Fairing() {
  <svg viewBox="0 0 520 170" aria-hidden="true">
    <path class="hull" d="M2 50 40 20H360C430 20 490 55 516 85 490 115 430 150 360 150H40L2 120Z"/>
    for (x, size) in [(115, 76), (235, 60), (340, 44)] key x {
      <g transform="translate({x} 85)">
        <rect
          class="room"
          x={-size * 2 / 3}
          y={-size * 2 / 3}
          width={size * 4 / 3}
          height={size * 4 / 3}
          rx="6"
        />
        <rect class="body" x={-size / 2} y={-size / 2} width={size} height={size} rx="4"/>
        <path
          class="cells"
          d="M{-size / 2} 0h{size}M{-size / 6} {-size / 2}v{size}M{size / 6} {-size / 2}v{size}"
        />
      </g>
    }
  </svg>
}

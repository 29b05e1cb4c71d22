// Paper that falls over the picture once. The remainders scatter it without any random numbers.
pub view Confetti(pieces: Int) {
  for piece in 0..pieces {
    <rect
      class="piece color-{piece % 4}"
      x={piece * 337 % 860 - 430}
      y="-20"
      width="9"
      height="14"
      rx="2"
      style.animation-delay="{piece * 193 % 900}ms"
      style.animation-duration="{1400 + piece * 271 % 1100}ms"
    />
  }
}

// The garden behind the cages, which follows the time of day.
import math { pi }
import ../rules/hours { Minute, day_length, hour }
import ../rules/lighting { sunrise, sunset }

const most_fireflies = 40

// Fireflies gather for as long as the song is unbroken.
pub view Sky(minute: Minute, unbroken_days: Int) {
  live is_day = sunrise <= minute < sunset

  // The sun and the moon each cross the sky in half a day.
  live crossed = F64((minute - sunrise).floor_mod(day_length / 2)) / F64(day_length / 2)

  // This is negative at night.
  live hours_inside_day = F64(min(minute - sunrise, sunset - minute)) / F64(hour)

  <div class="sky" aria-hidden="true">
    <div class="stars"></div>
    <div class="daytime" style.opacity={(0.5 + @hours_inside_day / 2.0).clamp(0.0, 1.0)}></div>
    <div class="twilight" style.opacity={max(0.0, 1.0 - @hours_inside_day.abs() / 1.6)}></div>
    <div
      class={if @is_day { "sun" } else { "moon" }}
      style.left="{@crossed * 100.0}%"
      style.top="{90.0 - 76.0 * (@crossed * pi).sin()}%"
    ></div>
    <svg viewBox="0 0 1200 100" preserveAspectRatio="none">
      <path class="far" d="M 0 30 Q 90 -6 200 22 T 420 20 T 660 16 T 900 14 T 1200 24 V 100 H 0 Z"/>
      <path class="near" d="M 0 44 Q 160 30 320 46 T 700 44 T 1200 40 V 100 H 0 Z"/>
    </svg>
    for number in 0..min(12 * unbroken_days, most_fireflies) { <Firefly number={number}/> }
  </div>
}

// Arithmetic with primes scatters them, and each one stays where it was as more arrive.
view Firefly(number: Int) {
  <i
    class="firefly"
    style.left="{(7 + number * 37) % 100}%"
    style.top="{10 + number * number * 17 % 59}%"
    style.animation-delay="{-(number * 730 % 6000)}ms"
  ></i>
}

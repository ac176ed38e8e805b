// The player's strength on a touch screen, where the ring round the hand goes with the finger.
import ./report { StrengthReport }

pub view StrengthBar(strength: StrengthReport) {
  <div
    class="strength"
    class.weak={not strength.can_open_hole}
    role="meter"
    aria-label="Strength"
    aria-valuenow={strength.percent}
  >
    "Strength"
    <span class="bar"><span class="fill" style.width="{strength.percent}%"></span></span>
  </div>
}

// A frame on the wall, for a dish in the album or for an order.
import browser
import ./rules/dishes { Place }
import ./rules/support { Percent }

// The picture is developed again whenever the score changes. Until there's a score, the frame names
// the household. Any children go below it.
pub view Frame(
  label: Str,
  place: Place,
  score: Percent?,
  is_chosen: Bool? = none,
  on.choose,
  on.develop: HTMLCanvasElement,
  children: view() = view() {},
  ...li,
) {
  <li class.is-filled={score is not none} class.is-chosen={is_chosen == true} ...>
    <button class="plain" aria-current={is_chosen} on.click={on.choose()}>
      <canvas
        key={score}
        width="320"
        height="320"
        aria-hidden="true"
        on.mount={on.develop(element)}
      ></canvas>
      <strong>{label}</strong>
      <small>
        if score is some(support) { "{support}% snug" } else { {place.label} }
      </small>
    </button>
    children()
  </li>
}

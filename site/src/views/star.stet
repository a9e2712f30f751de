// A missed star is hollow, since high contrast takes away its color.
pub view Star(is_earned: Bool, ...span) {
  <span class="star" class.earned={is_earned} ...>
    if is_earned { "★" } else { "☆" }
  </span>
}

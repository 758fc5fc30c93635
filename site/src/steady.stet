// A paragraph that's as tall as the tallest thing that it might say. A press enters the count that
// was being typed, and is lost if that moves its button.
pub view Steady(text: Str, room_for: [Text], ...p) {
  <div class="steady">
    <p ...>{text}</p>
    for i, other in room_for key i { <span data-text={other}></span> }
  </div>
}

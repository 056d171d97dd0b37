// A button often gives way to another when it's pressed, as Next does to Confirm. The second half
// of a double click would then act on something that she hasn't seen.
pub fn is_deliberate(click: PointerEvent) -> Bool { click.click_count <= 1 }

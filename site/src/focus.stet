// The ring that shows when Tab has brought the keyboard to the picture. CSS's :focus-visible won't
// do, since it also matches the focus that the picture has when the page opens.

var is_tabbing = false
var has_ring = false

// With Alt, Ctrl or Meta, Tab goes to another window.
fn is_tab(key: KeyEvent) -> Bool { key.key == "Tab" and not (key.alt or key.ctrl or key.meta) }

pub fn notice_key(key: KeyEvent) {
  if is_tab(key) { @is_tabbing = true }
}

pub fn notice_pointer() { @is_tabbing = false }

pub fn enter_picture() { @has_ring = @is_tabbing }

pub fn leave_picture() { @has_ring = false }

// When Tab comes from the browser's own controls, the page hears only its release.
pub fn release_on_picture(key: KeyEvent) {
  if is_tab(key) { (@is_tabbing, @has_ring) = (true, true) }
}

pub view Ring() {
  if @has_ring { <div class="focus-ring"></div> }
}

// Marks a late entry in its list.
pub view LateBadge() {
  " " <span class="badge warning late">"Late"</span>
}

import ../rules/marks { Mark }

// A band in miniature, cut open and laid flat. `pointed` is a position in it to pick out.
pub view Strip(ring: List<Mark>, pointed: Size?) {
  <span class="strip" aria-hidden="true">
    for at, mark in ring key at {
      <i class="mark-{mark.name}" class.pointed={pointed == at}></i>
    }
  </span>
}

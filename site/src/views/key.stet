// What the panels' colors mean.
pub view Key(...ul) {
  <ul class="key" aria-label="Key" ...>
    <li><i class="mark-undecided"></i>"Undecided"</li>
    <li><i class="mark-solid"></i>"Solid"</li>
    <li><i class="mark-open"></i>"Open"</li>
  </ul>
}

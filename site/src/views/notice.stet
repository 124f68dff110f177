// Says that something that was saved couldn't be read.
pub view Notice(children: view()) {
  <p class="alert warning" role="alert">children()</p>
}

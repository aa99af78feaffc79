// The figures that say how a print is going.
import ../../share/design { Design }
import ../../share/scoring { Assessment }

pub view Scores(of: Assessment) {
  <dl class="scores">
    <div><dt>"Likeness"</dt><dd>"{of.likeness}%"</dd></div>
    <div>
      <dt>"Right color"</dt><dd>"{of.right_count}" <small>" of {of.picture.size}"</small></dd>
    </div>
    <div><dt>"Stuck"</dt><dd class.danger={not of.stuck.is_empty()}>"{of.stuck.size}"</dd></div>
    <div><dt>"On the block"</dt><dd>"{of.picture.size - of.carved.size}"</dd></div>
  </dl>
}

// What to warn of when one layer turns `before` into `after`, if anything.
pub fn ink_warning(design: Design, before: Assessment, after: Assessment) -> Text? {
  match scoring.spoiled_count(design.target, before.picture, after.picture) {
    0 => none
    1 => "1 cell will lose its right color."
    count => "{count} cells will lose their right color."
  }
}

// The figures that say how a print is going.
import ../../share/scoring { Assessment }

pub view Scores(of: Assessment) {
  <dl class="scores">
    <div><dt>"Likeness"</dt><dd>"{of.likeness}%"</dd></div>
    <div>
      <dt>"Right color"</dt><dd>"{of.right_count}" <small>" of {of.picture.size}"</small></dd>
    </div>
    <div><dt>"Stuck"</dt><dd class.danger={not of.stuck.is_empty()}>"{of.stuck.size}"</dd></div>
    <div><dt>"On the block"</dt><dd>"{of.picture.size - of.carved.size}"</dd></div>
  </dl>
}

// What keeps the sample club's crews from passing for real ones.
import ../../share/club { sample_warning }
import ../../src/harbor { Harbor }

pub view SampleWarning(harbor: Harbor) {
  if harbor.has_sample {
    <div class="alert warning" role="status">{sample_warning}</div>
  }
}

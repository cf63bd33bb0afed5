// The reasons for a call-off, to go inside a select.
import ../../share/terms { Reason }

pub view ReasonOptions() {
  for reason in Reason.all { <option value={reason.name}>{reason.sentence}</option> }
}

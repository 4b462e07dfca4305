// The experiment that's open.
import ../rules/examples { Example }

pub var experiment = Example.dose_response.experiment()

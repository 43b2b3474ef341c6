// The job that's open. Views read it here, and change it only through these functions.
import ./sample { sample_job }

pub var job = sample_job()

pub live set = @job.set
pub live brief = @set.brief
pub live office = @brief.office

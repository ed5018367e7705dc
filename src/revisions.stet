// Schedules a trace of each open case whenever the register or its visits have changed.
// case_traces.stet works the trace out, and saved_traces.stet saves it.
import serving
import tasks
import server/db { Tx }
import server/jobs
import server/jobs_sql
import ./access
import ./case_traces { Case, trace_case }
import ./saved_traces

pub fn run() {
  jobs_sql.run_due(
    "trace cases",
    () => access.results().cases.where("""
      closed_at is null and not (
        select is_current from {access.progress()} progress where progress.case_id = trace_case.id)
      """),
    none,
    once_per: "traced_changes",
    begin,

    // A large case takes seconds, and requests on this core shouldn't wait for it.
    job => db.snapshot(tx => serving.yielding(() => trace_case(edit tx, job.value))),
    saved_traces.save,
    jobs.Options { max_concurrent: 2, try_timeout: 10m, limits: tasks.Limits { cpu: :total(5m) } },
  )
}

// Tracing only reads, so an attempt that was cut short is simply made again.
fn begin(edit _tx: Tx, case: Case, _was_cut_short: Bool) -> Case? { copy case }

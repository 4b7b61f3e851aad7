// Where the publisher's limits are changed.
import ../sending/limits { Limit, Limits }
import ../sending/wording
import ../state/readiness

data Problem { limit: Limit, reason: Text }

pub view LimitFields(limits: Limits) {
  var problem: Problem? = none

  fn change(limit: Limit, typed: Str) {
    @problem = none
    readiness.set_limit(limit, typed) catch refusal {
      @problem = Problem { limit, reason: wording.reason(refusal, limits, limit) }
    }
  }

  fn reset() {
    @problem = none
    readiness.reset_limits()
  }

  <section class="limits">
    <div class="row">
      <h2>"Limits"</h2>
      <button class="small end" on.click={reset()}>"Reset"</button>
    </div>
    for limit in Limit.all {
      // These are plain text fields, since a phone's number pad may have no minus sign or point.
      <label>
        {limit.label}
        <input
          aria-label="{limit.label}, in {limit.scale.unit}"
          autocomplete="off"
          value={wording.number(limits, limit)}
          on.change={change(limit, value)}
        />
        <span class="muted">{limit.scale.unit}</span>
      </label>
      if @problem is some(problem) and problem.limit == limit {
        <p class="alert danger" role="alert">{problem.reason}</p>
      }
    }
  </section>
}

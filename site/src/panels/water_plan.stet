// The steps that she has planned for the water, and the ways to change them.
import fields
import icons { Icon }
import extra/data_table
import ../rules/plan { Plan, WaterStep }
import ../rules/suggestion { Hindrance }
import ../session
import ../suggesting
import ../words
import ./step_form { StepForm }

pub view WaterPlan() {
  live planned = session.pour.model.plan

  <section class="panel water-plan" aria-label="Water plan" tabindex="-1">
    <header>
      <h2>"Water plan"</h2>
      <button
        class="ghost small"
        disabled={@planned.is_empty()}
        on.click={_ = session.set_plan(Plan())}
      >
        "Clear all steps"
      </button>
    </header>
    <div class="halves">
      <Steps planned={@planned}/>
      <div class="editing"><StepForm/><Suggest/></div>
    </div>
  </section>
}

table why_not(hindrance: Hindrance) -> Str {
  :watch_over    => "now that the watch is over"
  :uncovered     => "while the concrete is uncovered"
  :ready         => "while it's ready to uncover"
  :failed_sensor => "until every sensor works"
  :failed_pump   => "while the pump is out"
  :no_flow       => "while no water flows"
}

view Suggest() {
  <div class="suggest">
    if suggesting.hindrance is some(hindrance) {
      <p class="muted">"No plan can be suggested {why_not(hindrance)}."</p>
    } else {
      <button on.click={suggesting.suggest_plan()}>"Suggest a plan"</button>
      <p aria-live="polite">
        if suggesting.suggest_plan.running {
          "Working out a plan…"
        } else if suggesting.will_no_water_do {
          <span class="warning">
            "No water temperature keeps your limits with these blankets and this flow."
          </span>
        } else {
          <small class="muted">
            "It takes the coldest water that keeps your limits each morning, with your blankets and flow."
          </small>
        }
      </p>
    }
  </div>
}

data StepRow { minute: Int, time: Text, flow: Text, water: Text }

StepRow is fields.Fields

const columns: List<data_table.Column> = [
  data_table.column("time", "When", sortable: false),
  data_table.column("flow", "Flow", sortable: false, numeric: true),
  data_table.column("water", "Water", sortable: false, numeric: true),
  data_table.actions_column("Remove"),
]

fn step_row(step: WaterStep) -> StepRow {
  StepRow {
    minute: step.minute,
    time: words.moment(step.minute),
    flow: "{step.flow} L/min",
    water: "{step.water} °C",
  }
}

fn remove_step(minute: Int) {
  _ = session.set_plan(session.pour.model.plan.without_step_at(minute))
}

view Steps(planned: Plan) {
  live rows = planned.steps.map(step => step_row(step))
  live table = data_table.table(@rows, row => row.time, columns)

  <div class="steps">
    <data_table.Table
      table={@table}
      label="Planned steps"
      cards={false}
      empty="No steps are planned."
      style.max-height="21rem"
    >
      view cell(row, field) {
        match field {
          "actions" => <button
            class="ghost icon small"
            aria-label="Remove {row.time}"
            on.click={remove_step(row.minute)}
          >
            <Icon name={icons.x}/>
          </button>
          else => "{@table.cell_text(row, field)}"
        }
      }
    </data_table.Table>
    if @table.page_count > 1 { <data_table.Footer table={@table}/> }
  </div>
}

// The editors' table of the sets that writers have sent in.
import extra/data_table { DataTable, FilterOption }
import widgets/relative_time { RelativeTime }
import ../../src/desk { Status, Submission }
import ./layout { Shell }
import ./squares { Dominoes }

table label_of(status: Status) -> Str {
  :waiting   => "Waiting"
  :sent_back => "Sent back"
  :accepted  => "Accepted"
  :passed    => "Passed"
}

view DeskScreen() at "/desk" in Shell {
  live submissions = await Server.desk.list()
  live statuses =
    Status.all.map(status => FilterOption { value: status.name, label: label_of(status) })
  live columns = [
    data_table.column("writers", "Writers", cell_class: "wrap"),
    data_table.column("theme", "Theme", filter: true, cell_class: "wrap"),
    data_table.column("lengths", "Pairs", has_data: false),
    data_table.column("status", "Status", options: @statuses, cell_class: "card-top"),
    data_table.column("moved_at", "Since"),
  ]
  live table = data_table.table(@submissions, submission => submission.id, @columns)

  <title>"The desk"</title>
  <hgroup>
    <h1>"The desk"</h1>
    <p>"Sets that both of their writers have signed. The longest wait is at the top."</p>
  </hgroup>
  <DataTable table={@table} label="Sets" empty="No set has been sent in yet.">
    view cell(row, field) {
      match field {
        "writers" => <a class="row-link" href="/desk/{row.id}">{row.writers}</a>
        "lengths" => <Dominoes pairs={row.pairs}/>
        "status" => <Standing submission={row}/>
        "moved_at" => <RelativeTime at={row.moved_at} is_past={true}/>
        else => "{@table.cell_text(row, field)}"
      }
    }
  </DataTable>
}

view Standing(submission: Submission) {
  <span class="standing">
    <span
      class="badge"
      class.warning={submission.status is :waiting}
      class.success={submission.status is :accepted}
    >
      {label_of(submission.status)}
    </span>
    if submission.repeat_count > 0 {
      <span class="badge danger">{submission.repeat_count.with_noun("repeat", "repeats")}</span>
    }
  </span>
}

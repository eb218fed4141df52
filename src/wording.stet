// The phrases that the timeline, the summary and a study share.
import ./cache { Entry }
import ./scenario { Scenario }
import ./service { Service }

pub fn describe_entry(entry: Entry, scenario: Scenario) -> Text {
  "\"{entry.service.name.text}\" on {scenario.members[entry.service.id.device].name}"
}

pub fn count_services(count: Int) -> Text {
  if count == 0 { "nothing" } else { count.with_noun("service", "services") }
}

pub fn label(service: Service) -> Text { "{service.kind} \"{service.name.text}\"" }

pub fn seconds(time: Duration) -> Text { "{time.ms() / 1000}.{(time.ms() % 1000).zero_pad(3)}s" }

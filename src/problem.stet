// Why a fleet file is refused, by itself or along with a history.
import time
import ./headroom/resources

// What can have a label.
pub type Owner = host | model

pub type Problem =
  | malformed(Text)
  | repeated_host(Text)
  | repeated_model(Text)
  | no_models
  | unknown_label(service: Text, label: Text)
  | label_case(service: Text, label: Text, owner: Owner, other: Text)
  | unknown_host(Text)
  | unknown_service(Text)
  | service_case(service: Text, other: Text)
  | no_history(Text)
  | history_is_later(time.Date)
  | forecast_too_large(host: Text, service: Text)

pub Problem is Shown {
  fn text(self) -> Text {
    match self {
      :malformed(reason) => "the fleet file is invalid: {reason}"
      :repeated_host(host) => "the fleet lists host {host} twice"
      :repeated_model(model) => "the fleet lists model {model} twice"
      :no_models => "--plan needs at least one model in the fleet file's \"models\""
      :unknown_label(service, label) => "{service} avoids the label {label}, which no host has"
      :label_case(service, label, owner, other) => "the rule for {service} has the label {label}, and a {owner.name} has {other}, which differs only in case"
      :unknown_host(host) => "the history has host {host}, which isn't in the fleet"
      :unknown_service(service) => "there's a rule for {service}, which isn't in the history"
      :service_case(service, other) =>
        "there's a rule for {service}, and the history has {other}, which differs only in case"
      :no_history(host) => "host {host} has no history. If it runs nothing, give it \"spare\": true"
      :history_is_later(date) => "the history has a sample from {date}, which is after --until"
      :forecast_too_large(host, service) =>
        "the forecast for {service} on {host} is above {resources.max_demand.with_commas()}"
    }
  }
}

// A log that's ready to be shown.
import ../chart/scale { Scale }
import ../chart/span { Span }
import ../chart/trace { Channel, Point, Series }
import ../examples/shipments { Shipment }
import ../files/stamp { Stamp, calendar_at }
import ../rules/log { Log, one_g }
import ../rules/study { Study }
import ../words/calendar { Calendar }

pub type Dossier {
  pub readonly title: Text,
  pub readonly calendar: Calendar,
  pub readonly study: Study,
  series: List<Series>,
}

pub fn Dossier.new(title: Str, calendar: Calendar, take log: Log) -> Dossier {
  series = Channel.all.map(channel => Series(log, channel))
  Dossier { title, calendar, study: Study(log), series }
}

// Every example starts at this Unix time, which is 06:00 on Monday 2 November 2026.
pub const example_start = 1_793_599_200

pub fn example(shipment: Shipment) -> Dossier {
  calendar = calendar_at(Stamp { seconds: F64(example_start) }, 0) else panic("that's a date")
  Dossier("Invented example: {shipment.title}", calendar, shipment.log())
}

pub fn Dossier.points(self, channel: Channel, span: Span) -> List<Point> {
  @series[Int(channel)].points(@study.log, span)
}

fn Dossier.strongest(self) -> F64 {
  F64(max(4 * one_g, @study.events.filter_map(event => event.peak()?.amount).max() else 0))
}

// There's room above the highest peak for its label.
pub fn Dossier.total_scale(self) -> Scale { Scale { low: -60.0, high: 2.2 * @strongest() } }

pub fn Dossier.axis_scale(self) -> Scale {
  reach = 1.6 * min(@strongest(), F64(@study.log.limit))
  Scale { low: -reach, high: reach }
}

// Which log is open.
import ../examples/shipments { Shipment }
import ./dossier { example }
import ./viewer

pub var shipment = Shipment.cabinet
pub var open = Frozen.of(example(:cabinet))

pub live end = @open.study.log.end()

pub fn open_example(chosen: Shipment) {
  @shipment = chosen
  @open = Frozen.of(example(chosen))
  viewer.reset()
}

import ./samples

fn Order.reaches(self, service: Service) -> Bool { samples.opened(self).reaches(service) }

test "an order reaches the services that it names, or all if it names none" {
  expect samples.order().reaches(samples.service())
  expect Order { ..samples.order(), services: ["rates", "labels"] }.reaches(samples.service())
  expect not Order { ..samples.order(), services: ["rates"] }.reaches(samples.service())
}

test "an order doesn't reach a service that keeps a field of its rule private" {
  var order = samples.order()
  order.rule.conditions["to.Phone"] = "555-0100"
  mask = Mask { order: PrivateFields([]), service: PrivateFields(["phone"]) }
  expect order.exposed_field(mask) == "to.Phone"
  expect not order.reaches(samples.service())
  expect order.reaches(Service { ..samples.service(), private: PrivateFields([]) })
}

test "a service's name is short and plain" {
  expect ServiceName.of(each("label-api_2.eu", "a".repeat(64))) is not none
  expect ServiceName.of(each("", "a b", "a\"", "é", "a".repeat(65))) is none
}

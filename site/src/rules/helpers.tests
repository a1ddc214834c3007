import ./treatments { Length, Minute, Order, Slot, Treatment }

pub fn at(hour: Int, minute: Int) -> Minute { hour * 60 + minute }

pub fn body(minutes: Length) -> Order { Order { treatment: :body, minutes } }

pub fn slot(order: Order, start: Minute) -> Slot { Slot { order, start, rest: 10 } }

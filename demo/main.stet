// A drawing program's stacking order. The list runs from the bottom shape to the top one.
import orderlist { Handle, OrderList, StaleHandle }

data Shape { name: Text }

fn print_stack(shapes: OrderList<Shape>) {
  Console.print("bottom to top: {shapes.values().map(shape => copy shape.name).join(", ")}")
}

// A click that lands on two shapes selects the upper one, however many shapes lie between them.
fn click(shapes: OrderList<Shape>, a: Handle<Shape>, b: Handle<Shape>) {
  upper = if shapes.is_before(a, b) { b } else { a }
  Console.print("the click selects the {shapes.get(upper).name}")
}

fn main() {
  var shapes = OrderList<Shape>.new()
  sky = shapes.insert(Shape { name: "sky" }, :back)
  cloud = shapes.insert(Shape { name: "cloud" }, :back)
  sun = shapes.insert(Shape { name: "sun" }, :after(sky))
  print_stack(shapes)
  click(shapes, sun, cloud)

  shapes.move(cloud, :before(sun))
  print_stack(shapes)
  click(shapes, sun, cloud)

  // The moon takes the sun's memory, but the sun's handle doesn't name it.
  _ = shapes.remove(sun)
  _ = shapes.insert(Shape { name: "moon" }, :after(sky))
  shapes.move(sun, :back) catch StaleHandle(e) { Console.print("can't raise the sun: {e}") }
  print_stack(shapes)
}

import orderlist { OrderList }
import tasks

type Polygon { corners: [(F64, F64); 8] }

fn draw_polygons(count: Int) -> Size {
  var drawing = OrderList<Polygon>.new()
  for _ in 0..count {
    _ = drawing.insert(Polygon { corners: [(0.0, 0.0); 8] }, :back)
  }

  drawing.size
}

test "45 MB of items fit in a task that may use 128 MB" {
  limits = tasks.Limits { memory: 128 << 20 }
  expect tasks.isolated(limits: limits, () => draw_polygons(300_000)) == 300_000
}

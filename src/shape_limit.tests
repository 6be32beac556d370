fn message_for(limit: ShapeLimit) -> Text { TooManyShapes { limit }.message() }

test message_for {
  :given(1)          => "the design has more than 1 shape"
  :given(10_000_000) => "the design has more than 10,000,000 shapes"
  :by_default        => "the design has more than 10,000,000 shapes; --max-shapes raises the limit"
  :unlimited         => "the design has more than 4,294,966,784 shapes"
}

// Puts results into words.
import ./method { Method }

fn introduce(method: Method) -> Text {
  guess = method.guess()
  "{method.title} test: {method.task}. A guess is right {guess.part} time in {guess.whole}."
}

pub fn describe_odds(method: Method) -> Text {
  orders = method.orders().map(order => order.text())
  guesses = method.right_guesses()
  """
    {introduce(method)}

    There are {orders.size} serving orders: {orders.join(" ")}
    Each has {method.answers().size} possible answers, and {guesses.part} of those {guesses.whole} are right.
    """
}

// The player's moves that make, deliver or give up a promise.
part of game

// Promises what the waiting request asks for.
pub fn Game.deal(edit self) {
  claim fails == (old @ledger.waiting is none)
  claim if fails { identical(self, old self) } else { @ledger.standing == old @ledger.waiting }

  if @ledger.waiting is none { fail Refusal.no_request }
  @ledger.accept()
}

// Books next week's house call on the baker who has a promise.
pub fn Game.book_delivery(edit self, team: [Programmer]) {
  claim if fails { identical(self, old self) }

  promise = @ledger.standing else fail Refusal.nothing_to_deliver
  if promise.wish.readiness(@market, @workshop) != :in_the_post { fail Refusal.nothing_to_deliver }
  [courier] = team else fail Refusal.too_many_couriers
  if @delivery is some(booked) and booked.courier != courier { fail Refusal.too_many_couriers }
  @delivery = Delivery { courier, host: promise.from }
}

// A promise that stands when the game ends is broken.
pub fn Game.wind_up(edit self) {
  claim if old @ledger.standing is some(promise) {
    @ledger.standing is none
      and not promise_rules.was_just_kept(old @ledger, @ledger)
      and not @market.has_subscriber(promise.from)
  } else {
    identical(self, old self)
  }

  @ledger.abandon(@week, edit @market)
}

// What the tests of several modules share. main.tests has the way to start the command.
import random { Rng }
import ./conditions { Fact }
import ./numbers { Number }
import ./values { Value }

pub const largest = "999999999999999999.999999999999999999"

pub fn number(text: Str) -> Number { Number.parse(text) else panic("the test's number is valid") }

pub fn number_value(text: Str) -> Value { :number(number(text)) }

pub fn number_fact(text: Str) -> Fact { :one(number_value(text)) }

pub fn pick<T: Copy>(edit rng: Rng, choices: [T]) -> T { choices[rng.below(choices.size)] }

// Reads a number from a file's word or a command's argument.
#pragma once

#include <optional>
#include <stdexcept>
#include <string>
#include <type_traits>

// Returns nothing unless all of the text is one int or float, and it fits.
template <class Number>
std::optional<Number> parse(const std::string &text) try {
  size_t used;
  Number number;
  if constexpr (std::is_same_v<Number, int>) number = std::stoi(text, &used);
  else number = std::stof(text, &used);
  return used == text.size() ? std::optional(number) : std::nullopt;
} catch (const std::logic_error &) {  // This covers both invalid_argument and out_of_range.
  return std::nullopt;
}

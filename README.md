# Tax Base Nesting

An outline of prices, freight, discounts and taxes, in which nesting decides what is taxed.

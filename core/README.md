# Reading core/
Start with [mulwindow.stet](../mulwindow.stet), which has every public call and its claims. Then read the modules in the order below. Each begins with a comment that explains it, and `stet doc FILE --code` prints one without its proofs.

A *column* of a product is all of the terms a[i] × b[j] with one sum i + j, and a *band* is a run of columns. A *window* is a run of the product's words, so it also needs the carries from the columns below it.

## 1. Words
[words](words.stet) adds, subtracts and compares long numbers, and counts the work that's done.

## 2. Products, in multiply/
| Module | What it does |
|-|-|
| [windows](multiply/windows.stet) | Makes a window from a band, and settles the carry that it left out. This is the package's main idea |
| [band](multiply/band.stet) | Sums a band, and cuts up a large one by Mulders' splitting or into tiles |
| [schoolbook](multiply/schoolbook.stet), [unrolled](multiply/unrolled.stet) | Multiply short operands a word at a time |
| [karatsuba](multiply/karatsuba.stet), [middle](multiply/middle.stet) | Make full and middle products by Karatsuba's method |
| [plans](multiply/plans.stet) | Finds the cheapest way to cut a band |
| [products](multiply/products.stet) | Makes a whole product, by Karatsuba's method or as a band |
| [routes](multiply/routes.stet) | Takes a window from a band or from the whole product, whichever is cheaper. The public calls start here |

## 3. The two methods in floats, in floats/
These sum a band in vectors. They're the only methods whose answers are tested and not proved.

| Module | What it does |
|-|-|
| [direct](floats/direct.stet) | Chooses between them, and defines `floats_were_right` |
| [digits](floats/digits.stet) | Does the schoolbook method on 48-bit digits |
| [wrapped](floats/wrapped.stet) | Sums a band from two products that wrap around |
| [fourier](floats/fourier.stet), [roots](floats/roots.stet) | Make those products by the fast Fourier transform |
| [lanes](floats/lanes.stet) | Has the operations on vectors that both methods use |

## 4. Reciprocals
[newton](newton.stet) makes a reciprocal by Newton's iteration, from middle and high products.

## 5. Division, in divide/
| Module | What it does |
|-|-|
| [answers](divide/answers.stet) | Says which answers are wanted, and what they have to be |
| [division](divide/division.stet) | Trims the operands, and chooses a method. The public calls start here |
| [divisors](divide/divisors.stet) | Prepares a divisor, and knows how its words are laid out |
| [one_word](divide/one_word.stet) | Divides by one word |
| [guesses](divide/guesses.stet) | Says when a guess at the quotient is sure, and settles a close call, for the next two methods |
| [longhand](divide/longhand.stet), [rows](divide/rows.stet) | Do long division a word at a time |
| [blocks](divide/blocks.stet) | Does it a block at a time, by Barrett's method |

## 6. The proofs' terms and lemmas, in lemmas/
None of these is compiled. Read the start of numbers first, since every claim uses its `value` and `weight`, and the rest when a proof cites them.

| Module | What it's about | Mainly for |
|-|-|-|
| [numbers](lemmas/numbers.stet) | What a slice of words means, and the laws of arithmetic | Everything |
| [columns](lemmas/columns.stet) | What a band adds up to | schoolbook, middle |
| [estimates](lemmas/estimates.stet) | Why the estimates of a band's pieces add up | band |
| [carries](lemmas/carries.stet) | What guard words say about a missing carry | windows |
| [newton_steps](lemmas/newton_steps.stet) | Why each of Newton's steps keeps to its bound | newton |
| [newton_answers](lemmas/newton_answers.stet) | Why the last step gives the reciprocal | newton |
| [omissions](lemmas/omissions.stet) | Why a quotient alone can leave out some terms | longhand |

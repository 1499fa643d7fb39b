// The links that the page tests open, and how the questions of their charts begin.

// Spacing at Midday, which is every newcomer's first chart. The gap is 3, and S3 leaves Bandra at
// 18 in place of 14. F5 is held at Vile Parle.
//
//               Dadar  Matunga  Mahim  Bandra  Khar   Santacruz  Vile Parle  Andheri
//     F1        2      3        4      5-6     7      8          9           10
//     S3, late  5      7-8      10-11  13-18   20-21  23-24      26-27       29
//     F5        21     22       23     24-25   26     27         28          29
//     F7        27     28       29     30-31   32     33         34          35
//     S2        30     27-28    24-25  21-22   18-19  15-16      12-13       10
pub const first_link = "/#chart=20-34204"
pub const first_delay = "S3 is kept at Bandra for 4 extra minutes, until 12:18"

// Spacing at Evening. F10 is held at Mahim.
pub const evening_link = "/#chart=5-35458"

// Parallel tracks at Midday. F7 is held at Bandra.
pub const midday_link = "/#chart=15-84444"
pub const midday_delay = "F5 is kept at Mahim for 3 extra minutes, until 12:18"

// Parallel tracks at Midday. F7 crosses over behind S1, and is held at Vile Parle.
pub const crossing_link = "/#chart=19-97550"

// Parallel tracks at Midday. The late F5 crosses over in front of S7, which is held at Bandra.
pub const late_crossing_link = "/#chart=23-20667"

// Parallel tracks at Midday, where the late train and the one that it holds set out on one track.
// On the first they meet where the late one stands, and on the second their lines never touch.
pub const one_track_flat_link = "/#chart=8-16514"
pub const one_track_spacing_link = "/#chart=4-93397"

// Parallel tracks at Dawn. S4 at Khar Road ties with F6 at Bandra.
pub const crossover_tie_link = "/#chart=1070-71168"

// Parallel tracks at Crush hour. F8 is held at Bandra.
pub const crush_link = "/#chart=18-60093"

// The older series of Flat lines, at Midday. S4 is held at Vile Parle.
pub const older_flat_link = "/#chart=7-83337"

// The older series of Flat lines, at Evening. S6 waits in the siding behind the late S4.
pub const siding_link = "/#chart=1321-74593"

// The mixed series of Flat lines, at Midday. F5 is held at Vile Parle on the first, and nobody is
// held on the second.
pub const farther_on_link = "/#chart=3-66754"
pub const nobody_held_link = "/#chart=7-79860"

// Opposite tracks at Evening, with the largest seed that the drill deals.
pub const largest_seed_link = "/#chart=999999999-54226"

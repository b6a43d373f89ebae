// SPDX-License-Identifier: GPL-2.0
// License: see COPYING

<!-- SPDX-License-Identifier: ISC OR MIT OR Apache-2.0 -->

-- SPDX-License-Identifier: BSD-3-Clase
